// The page's addresses. They use only the query, so the page works on any static host.
import router
import ./rules/link
import ./rules/nights { Light, Night }
import ./rules/plan { Plan }

pub type Screen = resume | story(Night) | shared(Plan) | workshop(Plan) | torn_link

pub fn screen() -> Screen {
  if router.query("roof") is some(code) { return :shared(plan_of(code) else return :torn_link) }
  if router.query("build") is some(code) { return :workshop(plan_of(code) else return :torn_link) }

  if requested_night() is some(night) { :story(night) } else { :resume }
}

fn plan_of(code: Str) -> Plan? { link.decode(code, locks_code: router.query("locks") else "") }

pub fn light() -> Light { Light.from_name(router.query("light") else "") else :moon }

fn requested_night() -> Night? { nights.numbered(try (try router.query("night")).to_int()) }

// This and `of_roof` lead to a climb, so outside a dialog, use double_press.stet's link or button.
pub fn of_night(night: Night) -> Href { "?night={night.number}" }

pub fn of_roof(plan: Plan, lit_by: Light) -> Href {
  if plan.locks.is_empty() { return "?roof={link.encode(plan)}&light={lit_by.name}" }
  "?roof={link.encode(plan)}&locks={link.encode_locks(plan.locks)}&light={lit_by.name}"
}

pub fn of_draft(plan: Plan, lit_by: Light) -> Href {
  if plan.locks.is_empty() { return "?build={link.encode(plan)}&light={lit_by.name}" }
  "?build={link.encode(plan)}&locks={link.encode_locks(plan.locks)}&light={lit_by.name}"
}
