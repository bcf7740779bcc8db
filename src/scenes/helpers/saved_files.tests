// Studies and keys as earlier versions saved them. Don't bring them up to date, since they show
// that existing studies still open.
import ./machine { with_files }

// These files are as the first version saved them, with no ID.
pub const first_key = `{"products":["Oat","Soy"]}`

pub const first_study = `{"plan":{"products":2,"top_score":9,"idle_limit":600000,`
  + `"codes":[[131,307],[243,280]]},"tasters":{`
  + `"ann":{"name":"Ann","order":0,"attempts":1,"session":0,"state":{"completed":[7,2]}},`
  + `"bob":{"name":"Bob","order":1,"attempts":1,"session":1,`
  + `"state":{"live":"2027-01-07T17:46:30.937551Z"}}},"sessions_started":2}`

// This is as the first version with ballots saved it.
pub const ballot_study = `{"plan":{"products":2,"top_score":9,"idle_limit":600000,`
  + `"codes":[[131,307],[243,280]],"ballot":[{"name":"Aroma","top":20},{"name":"Body","top":5}]},`
  + `"tasters":{"ann":{"name":"Ann","order":0,"attempts":1,"session":0,`
  + `"state":{"completed":[20,5,11,1]}}},"sessions_started":1}`

// What `saved_scores` gives for Ann in that study.
pub const anns_scores = "Ann: 20 5 11 1"

// Runs the scene with a study that asks about Aroma and Body, and that Ann has completed.
pub fn with_ballot_study(scene: fn()) { with_files(ballot_study, first_key, scene) }

const study_id = "c88f03df-a29f-4149-a5bf-cf6b3b3ec358"

// A study of two or three products, as it has been saved since there were IDs. It has no ballot,
// and its tasters' sessions have to be numbered 0, 1 and so on.
pub fn study_file(products: Int, tasters: [Str] = []) -> Text {
  codes = match products {
    2 => "[551,345],[415,600]"
    3 => "[551,345,917],[415,600,576],[895,110,704],[442,493,928],[495,416,307],[172,595,215]"
    else => panic("there are only codes for two or three products")
  }

  plan = `{"id":"ID","products":PRODUCTS,"top_score":9,"idle_limit":600000,"codes":[CODES]}`
    .replace("PRODUCTS", "{products}")
    .replace("CODES", codes)
    .replace("ID", study_id)
  `{"plan":PLAN,"tasters":{TASTERS},"sessions_started":SESSIONS}`
    .replace("PLAN", plan)
    .replace("SESSIONS", "{tasters.size}")
    .replace("TASTERS", tasters.join(","))
}

// The key for such a study.
pub fn key_file(names: [Str]) -> Text {
  `{"study_id": "ID", "products": ["NAMES"]}`
    .replace("ID", study_id)
    .replace("NAMES", names.join(`", "`))
}
