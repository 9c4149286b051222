// Builds the JSON of kits that are too long or too varied for a test to write out.

// A row with these `fields`, and a child with each of these further ones, named c0, c1 and so on.
pub fn row_of(children: [Text], fields: Str = "") -> Text {
  objects = List.filled_by(children.size, i => object(["\"name\": \"c{i}\"", children[i]]))
  object([fields, "\"children\": [{objects.join(", ")}]"])
}

// These two are the fields that put a row inside a child.
pub fn using(component: Str) -> Text { "\"use\": \"{component}\"" }
pub fn holding(row: Str) -> Text { named("row", row) }

// Each component and layout is a `named` row.
pub fn kit_of(components: [Text] = [], layouts: [Text] = []) -> Text {
  object([named("components", object(components)), named("layouts", object(layouts))])
}

// A kit whose only layout, `page`, is this row.
pub fn page_of(row: Str) -> Text { kit_of(layouts: [named("page", row)]) }

pub fn named(name: Str, value: Str) -> Text { "\"{name}\": {value}" }

fn object(fields: [Text]) -> Text {
  "\{{fields.filter(field => not field.is_empty()).join(", ")}}"
}
