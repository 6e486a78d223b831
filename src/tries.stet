// Joins the failed tries that were typed in one room, and differ only in case or spacing.
import unicode
import ./history { PointId }
import ./outcomes { Verdict }
import ./session { Session }

type Times = Int where it >= 1

// One command that was tried in one room, as it was first typed.
pub data Try { command: Text, room: Text, times: Times }

// The same, over several logs.
pub data CommonTry { command: Text, room: Text, times: Times, logs: Times }

// Tries are joined just if they have the same key.
pub type TryKey = (Text, Text)

fn key_of(command: Str, room: Str) -> TryKey {
  (unicode.name_key(unicode.words(command).join(" ")), room)
}

fn command_at(session: Session, id: PointId) -> Str {
  :move(move) = session.history.points[id].cause else panic("only a move is a try")
  move.command
}

pub fn key_at(session: Session, id: PointId) -> TryKey {
  key_of(command_at(session, id), session.room_before(id))
}

// For each point that's a failed try, a number that can stand in for its key. A key is slow to work
// out and to look up, so this is for joining the same tries many times over.
pub fn number_keys(session: Session, verdicts: [Verdict]) -> List<Size> {
  var numbers = Map<TryKey, Size>()
  List.filled_by(verdicts.size, id => {
    if verdicts[id].outcome.is_failed_try {
      numbers.get_or_insert(key_at(session, id), id)
    } else {
      id
    }
  })
}

// Joins the moves to these points. `key` gives each one's key, or the number for that.
pub fn join<K: Key + Copy>(session: Session, ids: [PointId], key: fn(PointId) -> K) -> List<Try> {
  claim result.sum(tried => tried.times) == ids.size

  gather(ids, key, _ => 1).map(group => Try {
    command: command_at(session, ids[group.first]),
    room: session.room_before(ids[group.first]),
    times: group.times,
  })
}

// Joins what `join` returned for each log. No log has a key twice, so each part is another log's.
pub fn join_logs(tries: [Try]) -> List<CommonTry> {
  claim result.sum(total => total.times) == tries.sum(tried => tried.times)

  groups = gather(tries, tried => key_of(tried.command, tried.room), tried => tried.times)
  groups.map(group => CommonTry {
    command: tries[group.first].command,
    room: tries[group.first].room,
    times: group.times,
    logs: group.parts,
  })
}

// The items with one key: the position of the first, how many there are, and the sum of their
// times.
data Group { first: Size, parts: Int = 0, times: Int = 0 }

// The groups come in the order of their first items.
inline fn gather<T, K: Key + Copy>(
  items: [T],
  key: fn(T) -> K,
  times: fn(T) -> Int,
) -> List<Group> {
  claim result.sum(group => group.times) == items.sum(item => times(item))

  var groups = Map<K, Group>()
  for index, item in items {
    invariant groups.values().sum(group => group.times) == items[..index].sum(each => times(each))

    edit group = groups.get_or_insert(key(item), Group { first: index })
    group.parts += 1
    group.times += times(item)
  }

  groups.values()
}
