// The game is kept in the page's address, so that it survives a reload and can be sent to a friend.
import router
import ./rules/deal { OwnCards }
import ./rules/deal_name
import ./rules/history { History }
import ./rules/phrases { Edition }

pub fn read() -> History? {
  (seed, own, edition) = try named_deal()
  History.replay(seed, moves(), own: own, edition: edition)
}

pub fn named_deal() -> (u32, OwnCards, Edition)? { deal_name.read(try router.query("deal")) }

fn moves() -> Text { router.query("moves") else "" }

pub type Loss = nothing | part | everything

// How much of the game in the address is missing from the one that was opened for it.
pub fn loss(opened: History) -> Loss {
  if router.query("deal") is none { return :nothing }
  if named_deal() is none { return :everything }
  if opened.notation() != moves() or has_two("deal") or has_two("moves") { :part } else { :nothing }
}

// Whether a parameter is given different values, of which only the first is read.
fn has_two(name: Str) -> Bool {
  query = router.url.cut('#').0.cut('?').1 else return false
  fields = query.split('&').list().filter(field => field.starts_with("{name}="))
  fields.any(field => field != fields[0])
}

pub fn write(history: History) {
  name = deal_name.write(history.seed, history.own, history.edition)
  router.replace("?deal={name}&moves={history.notation()}")
}
