// The game is kept in the page's address, so that it survives a reload and can be sent to a friend.
import router
import ./rules/deal { Deal }
import ./rules/deal_name
import ./rules/history { History }

pub fn read() -> History? { History.replay(try named_deal(), moves()) }

pub fn named_deal() -> Deal? { deal_name.read(try router.query("deal")) }

fn moves() -> Text { router.query("moves") else "" }

pub type Loss = nothing | part | everything

// How much of the game in the address is missing from the one that was opened for it.
pub fn loss(opened: History) -> Loss {
  if router.query("deal") is none { return :nothing }
  if named_deal() is none { return :everything }
  if opened.notation() != moves() or has_two("deal") or has_two("moves") { :part } else { :nothing }
}

// Whether a parameter is given different values, of which only the first is read.
fn has_two(name: Str) -> Bool {
  query = router.url.cut('#').0.cut('?').1 else return false
  fields = query.split('&').list().filter(field => field.starts_with("{name}="))
  fields.any(field => field != fields[0])
}

pub fn write(history: History) {
  router.replace("?deal={deal_name.write(history.deal)}&moves={history.notation()}")
}
