// Works out which cells a list of operations writes, or why it's refused.
import ./cells { Cell, Field, RecordId, present }
import ./operations { Operation, Selection }

// An edit and its undo are each worked out in memory, so this bounds them both.
pub const max_writes = 200_000

// The part of the catalog that some operations depend on. The rest needn't be loaded.
pub data Needs {
  existence_of: Set<RecordId> = Set(),
  cells_of: Set<RecordId> = Set(),
  links_to: Set<RecordId> = Set(),
}

pub fn needs_of(steps: [Operation]) -> Needs {
  var needs = Needs {}
  for operation in steps {
    match operation {
      :create(one) | :update(one) => {
        needs.existence_of.add(one.record())
        needs.add_targets(one.fields)
      }
      :update_products(many) => {
        needs.add_selection(many.select)
        needs.add_targets(many.fields)
      }
      :delete(record) => {
        needs.cells_of.add(record)
        needs.links_to.add(record)
      }
    }
  }

  needs.existence_of.add_all(needs.links_to)
  needs
}

fn Needs.add_selection(edit self, selection: Selection) {
  match selection {
    :keys(keys) => for key in keys { @existence_of.add(RecordId { kind: :product, key }) }
    :brand(key) => @links_to.add(RecordId { kind: :brand, key })
    :category(key) => @links_to.add(RecordId { kind: :category, key })
  }
}

fn Needs.add_targets(edit self, fields: operations.Fields) {
  if fields.brand is some(some(key)) { @existence_of.add(RecordId { kind: :brand, key }) }
  for key in fields.add_categories + fields.remove_categories {
    @existence_of.add(RecordId { kind: :category, key })
  }
}

pub type Fault =
  | not_found
  | already_exists
  | name_required
  | no_fields
  | products_only
  | unknown_link
  | too_large

// `operation` is the position of the one that was refused, from 0.
pub data Refusal { operation: Int, fault: Fault, record: RecordId }

// Returns the last value that the operations give to each cell that they write. Each operation sees
// what the earlier ones did. `stored` has to have the cells that `needs_of` asks for.
pub fn writes_of(
  steps: [Operation],
  stored: Map<Cell, Text>,
  limit: Size = max_writes,
) -> Map<Cell, Text?> {
  var draft = Draft { writes_left: limit }
  for cell, value in stored {
    draft.fill(cell, value)
    draft.fill(cell.record.cell(:exists), present)  // A link is loaded without its product.
  }

  for position, operation in steps {
    draft.position = position
    draft.run(operation)
  }

  take draft.writes
}

type CellIndex = Map<RecordId, Set<Cell>>

type Draft {
  values: Map<Cell, Text> = Map(),
  cells_of: CellIndex = Map(),
  links_to: CellIndex = Map(),
  writes: Map<Cell, Text?> = Map(),
  writes_left: Size,
  position: Int = 0,
}

fn Draft.run(edit self, operation: Operation) {
  match operation {
    :create(one) => {
      record = one.record()
      if @has(record) { fail @refusal(:already_exists, record) }
      if one.fields.name is none { fail @refusal(:name_required, record) }
      @write(record.cell(:exists), present)
      @update(record, one.fields.values())
    }
    :update(one) => @update(one.record(), one.fields.values())
    :update_products(many) => {
      values = many.fields.values()
      for product in @selected(many.select) { @update(product, values) }
    }
    :delete(record) => for cell in @look_up(@cells_of, record) + @look_up(@links_to, record) {
      @write(cell, none)
    }
  }
}

fn Draft.update(edit self, record: RecordId, values: [(Field, Text?)]) {
  if not @has(record) { fail @refusal(:not_found, record) }
  if values.is_empty() { fail @refusal(:no_fields, record) }

  for (field, value) in values {
    if record.kind != :product and field is :price_cents | :brand | :category(_) {
      fail @refusal(:products_only, record)
    }

    // A category that's being removed has to exist too, so that a misspelled one is noticed.
    cell = record.cell(field)
    named = if field is :category(_) { cell.target(present) } else { cell.target(value) }
    if named is some(target) and not @has(target) { fail @refusal(:unknown_link, target) }
    @write(cell, value)
  }
}

fn Draft.selected(self, selection: Selection) -> List<RecordId> {
  match selection {
    :keys(keys) => keys.map(key => RecordId { kind: :product, key })
    :brand(key) => @products_of(RecordId { kind: :brand, key })
    :category(key) => @products_of(RecordId { kind: :category, key })
  }
}

fn Draft.products_of(self, group: RecordId) -> List<RecordId> {
  @look_up(@links_to, group).map(link => copy link.record)
}

fn Draft.look_up(self, index: CellIndex, record: RecordId) -> List<Cell> {
  if not @has(record) { fail @refusal(:not_found, record) }
  if index.get(record) is some(found) { found.keys() } else { [] }
}

fn Draft.has(self, record: RecordId) -> Bool { @values.has(record.cell(:exists)) }

fn Draft.refusal(self, fault: Fault, record: RecordId) -> Refusal {
  Refusal { operation: @position, fault, record }
}

fn Draft.write(edit self, cell: Cell, value: Text?) {
  if @writes_left == 0 { fail @refusal(:too_large, cell.record) }
  @writes_left -= 1
  @writes[cell] = value
  @empty(cell)
  if value is some(text) { @fill(cell, text) }
}

fn Draft.fill(edit self, cell: Cell, value: Text) {
  @values[cell] = value
  @cells_of.get_or_insert(cell.record, Set()).add(cell)
  if cell.target(value) is some(target) { @links_to.get_or_insert(target, Set()).add(cell) }
}

fn Draft.empty(edit self, cell: Cell) {
  value = @values.swap_remove(cell) else return
  _ = @cells_of[cell.record].swap_remove(cell)
  if cell.target(value) is some(target) { _ = @links_to[target].swap_remove(cell) }
}
