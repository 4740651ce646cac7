// The stored data, and the rules that every change to it follows.
import server/private_rows { Private }
import server/saved_state { Tx }
import server/store
import ./limits { Limits }

pub type Title = Text where 1 <= it.size <= 400
pub data Film { title: Title, limits: Limits }

pub type State { pub films: store.Table<Text, Private<Film>> = store.Table() }
pub State is store.Tables

pub const database = saved_state.Database<State>.new()

pub State is saved_state.Stored {
  keeps_members = true

  fn rules(before: State, after: State, edit tx: Tx) {
    State { films } = after  // A new table won't compile until it's listed here.

    own_films = films.all_new_values(before.films, row => row.owner, id => id == tx.user_id)
    tx.guard_rule("a film belongs to the member who added it", own_films)
  }
}
