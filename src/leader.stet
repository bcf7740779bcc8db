// The panel leader's commands, which are the only ones that see the products' names.
import io
import printf
import random
import unicode
import uuid
import ./ballot
import ./design
import ./folder/key_file
import ./folder/place { open_study }
import ./folder/study_file
import ./plan { Ballot, IdleLimit, Plan, TopScore }
import ./renaming
import ./report
import ./results
import ./spelling
import ./study { Study }

pub type Names = List<Text>
  where it.size >= 2, "needs at least two products",
    it.all(name => not spelling.looks_blank(name)), "can't be blank",
    are_distinct(it), "can't name a product twice"

fn are_distinct(names: [Text]) -> Bool {
  Set.of(names.map(name => spelling.reading(name))).size == names.size
}

pub fn init(path: Path, names: Names, top_score: TopScore, idle_limit: IdleLimit) {
  var rng = random.new(Random.bytes(8).load_le64(0))
  codes = plan.draw_codes(names, edit rng)
  id = "{uuid.v4(Random.bytes(16))}"
  study = Study.new(Plan { id, products: names.size, top_score, idle_limit, codes })
  study_file.create(path, study, names)
  orders = study.plan.order_count()
  io.write_stdout("Created {orders} serving orders. Aim for a multiple of {orders} tasters.\n")
}

pub fn set_ballot(path: Path, typed: [Text]) {
  require typed.size > 0

  // The ballot that's set is one that was checked against this study's products.
  claim before Study.set_ballot(study, questions) {
    any key_file.read_names(_, named) returned names {
      named.plan == study.plan and ballot.parse(typed: typed, products: names) returned questions
    }
  }

  place = open_study(path)
  saved = study_file.set_ballot(place, study => {
    ballot.parse(typed, study.plan.top_score, key_file.read_names(place, study))
  })

  io.write_stdout(ballot_text(saved))
}

pub fn print_ballot(path: Path) {
  io.write_stdout(ballot_text(study_file.read_study(open_study(path)).plan.ballot))
}

fn ballot_text(present: Ballot?) -> Text {
  questions = present else return "No ballot.\n"
  questions.map(question => "{question.name}: 1 to {question.top}\n").join("")
}

pub fn rename(path: Path, old_name: Str, new_name: Str) {
  // The orders, codes, questions, sessions and scores are all in the study, which isn't saved.
  claim never uses study_file.save

  // It only succeeds once it has saved a key that has the new name in the old one's place.
  claim if succeeds {
    last key_file.load_key returned loaded and any key_file.save_key(_, key) returned _ {
      any at, name in loaded.products {
        spelling.reading(name) == spelling.reading(old_name) and key.products[at] == new_name
      }
    }
  }

  was = key_file.change_names(open_study(path), (edit names, study_plan) => {
    renaming.rename(edit names, study_plan, old_name, new_name)
  })

  // A name may have a line break or an escape in it.
  io.write_stdout(printf.replace_control_chars("Renamed {was} to {new_name}.") + "\n")
}

// Prints what to put in each cup, for the kitchen.
pub fn print_sheet(path: Path) {
  (study, names) = read_with_names(path)
  var rows: List<List<Text>> = [["Order", "Position", "Code", "Product"]]
  for order, codes in study.plan.codes {
    for position, product in design.serving_order(study.plan.products, order) {
      rows.push(["{order + 1}", "{position + 1}", "{codes[position]}", names[product]])
    }
  }

  io.write_stdout(unicode.format_table(rows, []))
}

pub fn print_scores(path: Path) {
  (study, names) = read_with_names(path)
  io.write_stdout(results.to_csv(results.ratings(study), names, study.plan.ballot))
}

pub fn print_report(path: Path) {
  (study, names) = read_with_names(path)
  io.write_stdout(report.render(study, names))
}

fn read_with_names(path: Path) -> (Study, List<Text>) {
  place = open_study(path)
  study = study_file.read_study(place)
  names = key_file.read_names(place, study)
  (study, names)
}
