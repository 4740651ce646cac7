// The stored data. The key of each of a film's rows begins with the film's id, and a `Private` row
// is owned by that id.
part state_rules

import json { Json }
import server/private_rows { Private, Reader }
import server/saved_state { Tx }
import server/store
import ./agenda { Topic }
import ./changes
import ./limits { Limits }
import ./passage { Answer, Meaning, Occurrence, Passage }
import ./quotas

pub type Title = Text where 1 <= it.size <= 400

// A time in a film, in milliseconds from its start.
pub type Millis = Int where 0 <= it <= 86_400_000

pub type ShotChanges = List<Millis> where it.size <= 20_000

// The routes sort the shot changes before they save them.
pub data Film { title: Title, limits: Limits, shot_changes: ShotChanges }

// `elder` is a member's id.
pub data Sitting { elder: Text, topics: List<Topic>, is_open: Bool = true }

// What an elder said that an expression means, in the occurrences with these ids.
pub data Ruling {
  sitting: Text,
  elder: Text,
  expression: Text,
  meaning: Meaning,
  occurrences: List<Text>,
}

pub type Role = owner | translator | elder
pub Role is Json

pub data CrewIndexes { member: store.Index<Text>, owner: store.Index<Text> }

pub CrewIndexes is store.Indexes<(Text, Text), Role> {
  fn add_keys(edit self, key: (Text, Text), role: Role) {
    @member.add(key.1)
    if role is :owner { @owner.add(key.1) }
  }
}

pub data PassageIndexes {
  // The totals for a film's quotas.
  text_size: store.Index<Text>,
  doubts_size: store.Index<Text>,
  // By film and id. The store refuses a change that would leave an occurrence in two passages.
  occurrence: store.Index<(Text, Text)>,
}

pub PassageIndexes is store.Indexes<(Text, Text), Private<Passage>> {
  fn add_keys(edit self, key: (Text, Text), stored: Private<Passage>) {
    claim every each in stored.read_for_index(@occurrence).occurrences {
      @occurrence.has((key.0, each.id))
    }

    @text_size.add_amount(key.0, stored.read_for_index(@text_size).text_size())
    @doubts_size.add_amount(key.0, stored.read_for_index(@doubts_size).doubts_size())
    for each in stored.read_for_index(@occurrence).occurrences {
      @occurrence.add_unique((key.0, each.id))
    }
  }
}

pub type State {
  pub films: store.Table<Text, Private<Film>> = store.Table(),
  // By film and member.
  pub crew: store.Table<(Text, Text), Role, store.InMemory, CrewIndexes> = store.Table(),
  pub passages: store.Table<(Text, Text), Private<Passage>, store.InMemory, PassageIndexes> =
    store.Table(),
  pub sittings: store.Table<(Text, Text), Private<Sitting>> = store.Table(),
  pub rulings: store.Table<(Text, Text), Private<Ruling>> = store.Table(),
}

pub State is store.Tables

pub const database = saved_state.Database<State>.new()

pub fn State.role(self, film: Str, member: Str) -> Role? { @crew.get((film, member)) }

pub fn State.add_passage(edit self, film: Str, id: Str, passage: Passage) {
  @passages.insert((film, id), Private(film, passage))
}

pub fn State.save_passage(edit self, film: Str, id: Str, passage: Passage) {
  @passages.put((film, id), Private(film, passage))
}

pub fn State.add_sitting(edit self, film: Str, id: Str, sitting: Sitting) {
  @sittings.insert((film, id), Private(film, sitting))
}

pub fn State.save_sitting(edit self, film: Str, id: Str, sitting: Sitting) {
  @sittings.put((film, id), Private(film, sitting))
}

pub fn State.remove_film(edit self, film: Str) {
  // A new table won't compile until it's listed here.
  State { films: _, crew: _, passages: _, sittings: _, rulings: _ } = self
  @films.remove(film)
  _ = @crew.remove_range(:under(film))
  _ = @passages.remove_range(:under(film))
  _ = @sittings.remove_range(:under(film))
  _ = @rulings.remove_range(:under(film))
}
