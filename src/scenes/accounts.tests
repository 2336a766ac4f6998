// Accounts, their tokens and their names.
import json
import keys { KeyChecks }
import random
import sql { Sql }
import tasks
import server/scenarios { anonymous }
import /src/main { with_server, with_older_database }
import ./support/team { admin, hire }

with scenarios
with Keys, KeyChecks = team.secrets()

// ## Tokens

test "only an admin hands out tokens, and a new token ends the last one" {
  with_server(() => {
    meg = hire("meg", :manager)
    expect anonymous().post("/accounts/2/token", "").status() == 401
    expect meg.post("/accounts/2/token", "").status() == 403
    expect admin().post("/accounts/2/token", "").status() == 201
    expect meg.post("/accounts/2/token", "").status() == 401
  })
}

test "ADMIN_TOKEN and the tokens that are handed out for the admin's account don't end each other" {
  with_server(() => {
    first = team.with_token("first", admin().post("/accounts/1/token", "").text_at("token"))
    expect first.get("/edits").status() == 200 and admin().get("/edits").status() == 200

    second = team.with_token("second", first.post("/accounts/1/token", "").text_at("token"))
    expect first.get("/edits").status() == 401
    expect second.get("/edits").status() == 200 and admin().get("/edits").status() == 200
  })
}

// ## Names

fn status_of_adding(name: Str) -> Int {
  admin()
    .post("/accounts", json.object().text("name", name).text("role", "editor").finish())
    .status()
}

test "two people can't have one name" {
  with_server(() => {
    _ = hire("ann")
    expect admin().post("/accounts", `{"name":"ann","role":"editor"}`).status() == 409
  })
}

test "a new name can't be a colleague's in another case, or have a space at either end" {
  with_server(() => {
    _ = hire("bo")
    expect status_of_adding("Bo") == 409
    for name in ["bo ", " bo", " "] { expect status_of_adding(name) == 400 }
    expect status_of_adding("Bo Li") == 201
  })
}

// Few letters, so that names often meet. `@` and `[` are to ASCII's capitals as the next two are to
// its small letters, and U+212A is the Kelvin sign, whose lower case is `k`.
const name_letters: List<Text> = ["k", "K", "i", "I", "@", "[", "`", "\{", "é", "É", "\u{212A}"]

const name_spaces: List<Text> = [" ", "\t", "\n", "\u{B}", "\u{A0}", "\u{2003}", "\u{3000}"]

test "a name is added just if it has no space at an end, and is nobody's in any ASCII case" {
  set_time_limit(2m)
  var rng = random.new(u64(each(0..3)))
  with_server(() => {
    var taken = List<Text>()
    for _ in 0..150 {
      parts = List.filled_by(1 + rng.below(3), _ => {
        choices = if rng.below(5) == 0 { name_spaces } else { name_letters }
        copy choices[rng.below(choices.size)]
      })

      name = parts.join("")
      if name_spaces.has(parts[0]) or name_spaces.has(parts[parts.size - 1]) {
        expect status_of_adding(name) == 400
      } else if taken.any(other => other.equals_no_case_ascii(name)) {
        expect status_of_adding(name) == 409
      } else {
        expect status_of_adding(name) == 201
        taken.push(name)
      }
    }
  })
}

test "when one name is added in several cases at once, just one of them gets it" {
  names: List<Str> = ["cy", "Cy", "CY"]
  with_server(() => {
    statuses = simulate(only: [:slow], () => tasks.map_index(3, at => status_of_adding(names[at])))
    expect statuses.sorted() == [201, 409, 409]
  })
}

test "accounts from before the rules on names keep their names and tokens, even if they clash" {
  names: List<Str> = ["bo", "Bo", "BO", "bo ", " ", "Cy"]
  old_accounts: Sql = """
    insert into account (name, role, token_hash)
    select name, 'editor', sha256(convert_to(repeat(number::text, 64), 'utf8'))
    from unnest(array['bo', 'Bo', 'BO', 'bo ', ' ', 'Cy']) with ordinality old (name, number)
    """

  with_older_database(13, old_accounts, () => {
    for at, name in names {
      person = team.with_token("old{at}", "{at + 1}".repeat(64))
      id = person.post("/catalog/brand/b{at}", `{"name":"Brand"}`).int_at("edit_id")
      expect person.get("/edits/{id}").text_at("author") == name
      expect admin().post("/accounts/{at + 2}/token", "").status() == 201
    }

    for name in ["bo", "Bo", "bO", "cy", "Admin"] { expect status_of_adding(name) == 409 }
  })
}
