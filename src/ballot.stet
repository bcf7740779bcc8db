// Reads the questions that a leader sets. Booths show them, so none may name a product.
import unicode
import ./plan { Ballot, Question, TopScore }
import ./spelling { reading }

pub table Flaw  | message: Str {
  blank         | "its name can't be blank"
  unprintable   | "it can't have control characters"
  bad_top       | "only a whole number of at least 2 can follow a colon"
  repeated      | "it repeats another"
  names_product | "it names a product"
}

pub data BadQuestion { typed: Text, flaw: Flaw }

// Reads questions that are written as NAME or NAME:TOP, and fails at the first bad one.
pub fn parse(typed: [Text], default_top: TopScore, products: [Text]) -> Ballot {
  require typed.size > 0
  claim if succeeds { result.size == typed.size }

  // No question repeats another, or names a product.
  claim if succeeds {
    every later, question in result {
      every earlier in 0..later { reading(result[earlier].name) != reading(question.name) }
    }
  }

  claim if succeeds {
    every question in result {
      every product in products { not spelling.mentions(question.name, product) }
    }
  }

  var questions = List<Question>(), seen = Set<Text>()
  for text in typed {
    question = parse_question(text, default_top, products) catch flaw {
      fail BadQuestion { typed: text, flaw }
    }

    if not seen.add(reading(question.name)) { fail BadQuestion { typed: text, flaw: :repeated } }
    questions.push(question)
  }

  questions
}

fn parse_question(text: Str, default_top: TopScore, products: [Text]) -> Question {
  if text.chars.any(char => char.is_unsafe_to_print()) { fail Flaw.unprintable }

  (before, after) = text.cut(':')
  name = unicode.trim(before)
  if spelling.looks_blank(name) { fail Flaw.blank }
  if products.any(product => spelling.mentions(name, product)) { fail Flaw.names_product }

  digits = after else return Question { name, top: default_top }
  number = unicode.trim(digits).to_int() else fail Flaw.bad_top
  top = TopScore.of(number) else fail Flaw.bad_top
  Question { name, top }
}
