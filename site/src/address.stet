// The game is kept in the page's address, so that it survives a reload and can be sent to a friend.
import router
import ./rules/history { History }

pub fn read() -> History? {
  number = try router.query("deal")
  seed = try u32.of(try number.to_int())
  History.replay(seed, router.query("moves") else "")
}

pub fn write(history: History) {
  router.replace("?deal={history.seed}&moves={history.notation()}")
}
