// Corrects a product's name. A study knows its products only by their places in the list of names.
import ./spelling { reading }

pub table Flaw | message: Str {
  unknown      | "no product has that name"
  blank        | "it can't be blank"
  repeated     | "another product has that name"
}

pub data BadName { typed: Text, flaw: Flaw }

// Returns the name that was replaced.
pub fn rename(edit names: List<Text>, old_name: Str, new_name: Str) -> Text {
  product = find_product(names, old_name) else fail BadName { typed: old_name, flaw: :unknown }
  if flaw_in(new_name, names, product) is some(flaw) { fail BadName { typed: new_name, flaw } }
  replace(edit names[product], new_name)
}

// The exact spelling comes first, since an older or edited key may have two names that read the
// same.
fn find_product(names: [Text], name: Str) -> Size? {
  wanted = reading(name)
  names.find_where(known => known == name) else names.find_where(known => reading(known) == wanted)
}

fn flaw_in(name: Str, names: [Text], product: Size) -> Flaw? {
  if spelling.looks_blank(name) { return :blank }

  wanted = reading(name)
  for other, known in names {
    if other != product and reading(known) == wanted { return :repeated }
  }

  none
}
