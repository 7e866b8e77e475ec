// The stored data, and the rules that it follows.
import server/saved_state { Tx }
import server/store
import ./station { Station }

pub type State { pub stations: store.Table<Text, Station> = store.Table() }
pub State is store.Tables

pub const database = saved_state.Database<State>.new()

pub State is saved_state.Stored {
  keeps_members = true

  // This runs after every change. If a rule is broken, nothing is saved.
  fn rules(before: State, after: State, edit tx: Tx) {
    State { stations } = after  // A new table won't compile until it's listed here.

    platforms_stay = stations.all_changes(before.stations, (_, earlier, later) => {
      was = earlier else return true
      later is some(now) and was.platforms.all(platform => now.platforms.has(platform))
    })

    tx.guard_rule(
      "a station keeps its platforms",
      platforms_stay,
      message: "A station's new layout has to keep its platforms.",
    )
  }
}
