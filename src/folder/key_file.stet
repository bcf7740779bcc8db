// Loads and saves study-key.json, which is the only place that has the products' names.
import io
import json { Json }
import /src/plan { Plan }
import /src/study { Study }
import ./place { Place, Problem }
import ./study_file
import ./turns { in_turn_to_write }

data Key { study_id: Text? = none, products: List<Text> }

Key is Json { is_saved = true }

pub fn read_names(place: Place, study: Study) -> List<Text> {
  claim if succeeds { result.size == study.plan.products }

  // The names are those of a key that was made for this study.
  claim if succeeds {
    any load_key(_) returned key { key.study_id == study.plan.id and key.products == result }
  }

  key = load_key(place)
  if key.study_id != study.plan.id or key.products.size != study.plan.products {
    fail Problem.damaged_key
  }

  key.products
}

// This takes turns with other renames and with setting a ballot. Only the key is saved, which no
// booth reads.
pub fn change_names<R: Owned, E>(place: Place, apply: fn(edit List<Text>, Plan) -> R fails E) -> R {
  in_turn_to_write(place, () => {
    study = study_file.load_as_of(place, Clock.now())
    var names = read_names(place, study)
    outcome = apply(edit names, study.plan)
    save_names(place, study, names)
    outcome
  })
}

internal fn save_names(place: Place, study: Study, names: [Text]) {
  save_key(place, Key { study_id: study.plan.id, products: names })
}

// Unlike the other files, the key is reached by its path. That's what `io.save_private` takes,
// which makes a file private whatever its mode was, and an open folder has no such call.
fn key_path(place: Place) -> Path { "{place.path}/study-key.json" }

fn load_key(place: Place) -> Key {
  saved = io.read(key_path(place))
  json.decode_saved<Key>(saved) catch _ { fail Problem.damaged_key }
}

fn save_key(place: Place, key: Key) {
  io.save_private(key_path(place), json.pretty(json.encode(key)))
}
