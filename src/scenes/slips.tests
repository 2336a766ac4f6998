// Requests with a slip in them, which have to be refused and change nothing.
import gzip
import json
import keys { KeyChecks }
import random
import server/scenarios
import /src/main { with_server }
import ./support/jobs { create, run_job }
import ./support/replies { spared_in }
import ./support/requests { choice, leftovers_of, preview_job }
import ./support/shops { Shop, price, prices, set_price, stock_boot }
import ./support/tables { all_cells }
import ./support/team { admin, hire }

with scenarios
with Keys, KeyChecks = team.secrets()

// ## An undo's except

const malformed_excepts: List<Text> = [
  "p2",
  "product/",
  "shelf/p2",
  "product/p2/name",
  "product/p2,",
  ",",
  "product/p1,%20product/p2",
  "product/p1;product/p2",
  "product/p1&except=p2",
  "product/p%FF",
]

test "an except is refused if a record is malformed, or is one that the job wrote nothing to" {
  with_server(() => {
    shop = Shop.after_sale()
    before = all_cells()
    for method in ["GET", "POST"] {
      for except in malformed_excepts {
        expect shop.meg.call(method, "/jobs/2/undo?except={except}", "").status() == 400
      }

      for record in ["product/p4", "product/P2", "brand/p2"] {
        for except in [copy record, "product/p1,{record},product/p9"] {
          refused = shop.meg.call(method, "/jobs/2/undo?except={except}", "")
          expect refused.status() == 400 and refused.text_at("record") == record
        }
      }

      expect shop.ann.call(method, "/jobs/2/undo?except=p2", "").status() == 403
      expect shop.meg.call(method, "/jobs/9/undo?except=product/p2", "").status() == 404
    }

    expect all_cells() == before and preview_job(2).text_at("status") == "preview"
  })
}

test "an except names up to 100 records, even with the longest keys" {
  with_server(() => {
    keys = List.filled_by(101, at => at.zero_pad(64))
    paths = keys.map(key => "category/{key}")
    _ = run_job(admin(), paths.map(path => create(path, `{"name":"C"}`)))
    for method in ["GET", "POST"] {
      expect admin().call(method, "/jobs/1/undo?except={paths.join(",")}", "").status() == 400
      report = admin().call(method, "/jobs/1/undo?except={paths[1..].join(",")}", "")
      expect report.int_at("restore_count") == 2 and report.int_at("spared_count") == 200
    }
  })
}

// ## An undo's body

const stray_bodies: List<Text> = [
  `{"except": ["product/p2"]}`,
  `{"note":"Oops","except":"product/p2"}`,
  `{"except":null}`,
  `{"\u0065xcept":[]}`,
  `{"params":[{"except":"product/p2"}]}`,
  `{"except":["product/p2"],"except":[]}`,
  `{except: ["product/p2"]`,
  `"except=product/p2"`,
  "except=product/p2",
  `{"a":`.repeat(5000) + `{"except":1}` + "}".repeat(5000),
  `{"note":"except"}`,
  `{"exclude": ["product/p2"]}`,
  `{"Except": ["product/p2"]}`,
  `["product/p2"]`,
  "null",
  "yes",
]

test "an undo refuses a body with anything in it, however it's encoded" {
  with_server(() => {
    shop = Shop.after_sale()
    before = all_cells()
    for body in stray_bodies {
      expect shop.meg.post("/jobs/2/undo", body).status() == 400
      expect shop.meg.post("/jobs/2/undo", body, :form).status() == 400
      expect shop.meg.post("/jobs/2/undo?except=product/p2", body, :text).status() == 400
      expect shop.bo.post("/jobs/2/undo", body).status() == 403
      expect shop.meg.post("/jobs/9/undo", body).status() == 400
    }

    except: Str = `{"except": ["product/p2"]}`
    zipping = shop.meg.with_header("content-encoding", "gzip")
    expect zipping.call_with_bytes("POST", "/jobs/2/undo", gzip.compress(except)).status() == 400
    wide = shop.meg.with_header("content-type", "application/json; charset=utf-16")
    utf16 = concat([[0xFF, 0xFE], except.bytes.flat_map(byte => [byte, 0])])
    expect wide.call_with_bytes("POST", "/jobs/2/undo", utf16).status() == 400

    expect all_cells() == before and preview_job(2).text_at("status") == "preview"
    expect shop.meg.post("/jobs/2/undo", each("\{}", "\{ }\n")).int_at("restore_count") == 6
    expect shop.meg.post("/jobs/2/undo", except).status() == 400
  })
}

test "an undo goes ahead just if its body is empty, or is the JSON for an empty object" {
  set_time_limit(2m)
  var rng = random.new(u64(each(0..3)))
  spaces: List<Text> = ["", "", " ", "\t", "\r\n"]
  others: List<Text> = ["", "\{", "}", "\{}", "[]", "x", `"a":1`, ",", "\u{0}", "\u{FEFF}"]
  with_server(() => {
    ann = hire("ann")
    stock_boot(ann)
    for _ in 0..60 {
      parts: List<Str> = if rng.below(5) == 0 { [""] } else { ["", "\{", "", "}", ""] }
      body = parts
        .map(part => {
          if rng.below(6) == 0 { return copy others[rng.below(others.size)] }
          if part.is_empty() { copy spaces[rng.below(spaces.size)] } else { copy part }
        })
        .join("")

      is_bare = body.is_empty()
        or (not body.contains("\u{FEFF}")
          and json.try_decode<Map<Text, Int>>(body) is some(members)
          and members.is_empty())
      job = set_price(ann, 1)
      reply = admin().post("/jobs/{job}/undo", body)
      expect reply.status() == if is_bare { 200 } else { 400 }
      expect (preview_job(job).text_at("status") == "already_undone") == is_bare
    }
  })
}

test "a preview doesn't look at its body, and an undo refuses one that's only whitespace" {
  with_server(() => {
    ann = hire("ann")
    stock_boot(ann)
    job = set_price(ann, 1)
    preview = admin().call("GET", "/jobs/{job}/undo", `{"except": ["product/boot"]}`)
    expect preview.status() == 200 and preview.int_at("restore_count") == 1
    expect spared_in(preview) == []

    refused = admin().post("/jobs/{job}/undo", " ")
    expect refused.status() == 400 and refused.text_at("code") == "bad_except" and price() == 1
  })
}

// ## Queries

test "a preview and an undo refuse a name in the query that they don't take, and say which" {
  with_server(() => {
    shop = Shop.after_sale()
    slips: List<(Text, Text)> = [
      ("exept=product/p2", "exept"),
      ("Except=product/p2", "Except"),
      ("except[]=product/p2", "except[]"),
      ("dry_run=1", "dry_run"),
      ("except=product/p1&product/p2", "product/p2"),
    ]

    for method in ["GET", "POST"] {
      for (query, name) in slips {
        refused = shop.meg.call(method, "/jobs/2/undo?{query}", "")
        expect refused.status() == 400 and refused.text_at("field") == name
        expect shop.bo.call(method, "/jobs/2/undo?{query}", "").status() == 403
        expect shop.meg.call(method, "/jobs/9/undo?{query}", "").status() == 400
      }
    }

    expect prices() == ["p1 50", "p2 50", "p3 50", "p4 100"]
    undone = shop.meg.post("/jobs/2/undo?except=product/p2&limit=1&offset=1", "")
    expect undone.int_at("restore_count") == 4 and undone.int_at("spared_count") == 2
    for method in ["GET", "POST"] {
      expect shop.meg.call(method, "/jobs/2/undo?exept=product/p2", "").status() == 400
    }
  })
}

test "settling and its list refuse a slip in the query or in except, and say what it was" {
  with_server(() => {
    shop = Shop.with_two_leftovers()
    body = choice(5, "changed")
    for (query, name) in [("except=product/p1", "except"), ("record=product/p2", "record")] {
      refused = shop.meg.post("/jobs/2/leftovers?{query}", body)
      expect refused.status() == 400 and refused.text_at("field") == name
    }

    misspelled = shop.meg.post("/jobs/2/leftovers", choice(5, "changed", `"except":["product/P1"]`))
    expect misspelled.status() == 400 and misspelled.text_at("record") == "product/P1"
    for (query, name) in [("autor=bo", "autor"), ("except=product/p1", "except")] {
      refused = leftovers_of(2, query)
      expect refused.status() == 400 and refused.text_at("field") == name
    }

    for method in ["GET", "POST"] {
      expect shop.bo.call(method, "/jobs/2/leftovers?autor=bo", body).status() == 403
      expect shop.meg.call(method, "/jobs/9/leftovers?autor=bo", body).status() == 404
      expect shop.meg.call(method, "/jobs/1/leftovers?autor=bo", body).status() == 409
    }

    expect prices() == ["p1 70", "p2 70", "p3 100", "p4 100"]
    expect shop.meg.get("/edits?autor=bo").status() == 200

    except: Str = `"except":["product/p1","product/p3"]`
    settled = shop.meg.post("/jobs/2/leftovers", choice(5, "changed", except))
    expect settled.status() == 201 and settled.int_at("writes") == 1
    expect prices() == ["p1 70", "p2 100", "p3 100", "p4 100"]
  })
}

// ## Queries that are drawn at random

// Each name that one of the routes for undoing takes, with a value that changes its reply.
const parameters: List<(Text, Text)> = [
  ("except", "product/p2"),
  ("limit", "1"),
  ("offset", "1"),
  ("as_of", "5"),
  ("state", "right"),
  ("author", "bo"),
  ("field", "name"),
  ("record", "product/p2"),
]

// Returns the name as it is, or with a slip in it.
fn mistyped(edit rng: random.Rng, name: Str) -> Text {
  at = rng.below(name.size)
  extras: List<Text> = ["[]", "[0]", ".0", "s", " ", ";", "?", "=", "&", "%", "é", "\u{0}"]
  match rng.below(10) {
    0 => name[..at] + name[(at + 1)..]
    1 => name[..at] + name[at..].upper_ascii()
    2 => name + extras[rng.below(extras.size)]
    3 => extras[rng.below(extras.size)] + name
    4 => copy name[..at]
    else => copy name
  }
}

// A query, as it's sent and with no needless escapes. `unknown` is its first name that isn't taken.
data DrawnQuery { sent: Text = "", plain: Text = "", unknown: Text? = none }

fn DrawnQuery.draw(edit rng: random.Rng, taken: [Str]) -> DrawnQuery {
  var query = DrawnQuery {}, names = Set<Text>()
  for (proper, value) in parameters {
    if rng.below(if taken.has(proper) { 2 } else { 8 }) > 0 { continue }
    name = mistyped(edit rng, proper)
    if names.has(name) { continue }
    names.add(name)
    if query.unknown is none and not taken.has(name) { query.unknown = name }
    for byte in name.bytes {
      is_escaped = not byte.is_letter() or rng.below(4) == 0
      query.sent.add(if is_escaped { "%{byte.hex(2)}" } else { "{Char(byte)}" })
    }

    query.sent.add("={value}&")
    query.plain.add("{name}={value}&")
  }

  query
}

test "a preview and an undo heed every name in the query, or refuse one and change nothing" {
  var rng = random.new(u64(each(0..3)))
  with_server(() => {
    meg = Shop.after_sale().meg
    for _ in 0..80 {
      query = DrawnQuery.draw(edit rng, ["except", "limit", "offset"])
      path = "/jobs/2/undo?{query.sent}"
      if query.unknown is some(name) {
        for refused in [meg.get(path), meg.post(path, "")] {
          expect refused.status() == 400 and refused.text_at("field") == name
        }
      } else {
        preview = meg.get(path)
        expect preview.status() == 200
          and preview.body == meg.get("/jobs/2/undo?{query.plain}").body
      }
    }

    expect meg.get("/edits/3").status() == 404
  })
}

test "a list of leftovers heeds every name in its query or refuses one, and settling takes none" {
  var rng = random.new(u64(each(0..3)))
  taken: List<Str> = ["as_of", "state", "author", "field", "record", "limit", "offset"]
  with_server(() => {
    meg = Shop.with_two_leftovers().meg
    for _ in 0..80 {
      query = DrawnQuery.draw(edit rng, taken)
      list = leftovers_of(2, query.sent)
      if query.unknown is some(name) {
        expect list.status() == 400 and list.text_at("field") == name
      } else {
        expect list.status() == 200 and list.body == leftovers_of(2, query.plain).body
      }

      stray = DrawnQuery.draw(edit rng, [])
      name = stray.unknown else continue
      refused = meg.post("/jobs/2/leftovers?{stray.sent}", choice(5, "changed"))
      expect refused.status() == 400 and refused.text_at("field") == name
    }

    expect meg.get("/edits/6").status() == 404
  })
}
