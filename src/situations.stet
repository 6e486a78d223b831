// Recognizes a return to the same situation, by giving equal situations the same id.
import json { Json }

pub type SituationId = Size
pub type FactId = Size

// A situation as a log records it.
pub data State is Json { room: Text, items: List<Text>, flags: List<Text> }

pub type Fact = room(Text) | item(Text) | flag(Text)

pub spec fn State.has(self, fact: Fact) -> Bool {
  match fact {
    :room(name) => name == @room
    :item(name) => @items.has(name)
    :flag(name) => @flags.has(name)
  }
}

// The same room, items and flags, in whatever order and however often each is listed.
pub spec fn State.is_same(self, other: State) -> Bool {
  @room == other.room
    and (every item in @items + other.items { @items.has(item) and other.items.has(item) })
    and (every flag in @flags + other.flags { @flags.has(flag) and other.flags.has(flag) })
}

// `facts` includes the room, and is sorted, with no repeats.
pub data Situation { room: Text, facts: List<FactId> }

pub type Situations {
  pub readonly all: List<Situation> = [],
  pub readonly facts: List<Fact> = [],
  ids: Map<List<FactId>, SituationId> = Map(),
  fact_ids: Map<Fact, FactId> = Map(),
}
  claim every facts, id in @ids { id < @all.size and @all[id].facts == facts }
  claim every id, situation in @all { @ids.get(situation.facts) == id }
  claim every situation in @all { situation.facts.strictly_sorted((a, b) => a < b) }
  claim every situation in @all {
    every id in situation.facts { id < @facts.size }
  }
  claim is_numbering(@facts, @fact_ids)
  claim every situation in @all { lists(@facts, situation.facts, :room(situation.room)) }

spec fn is_numbering(facts: [Fact], ids: Map<Fact, FactId>) -> Bool {
  (every fact, id in ids { id < facts.size and facts[id] == fact })
    and every id, fact in facts { ids.get(fact) == id }
}

// Whether the situation has all that the state has, and nothing else.
pub spec fn Situations.stands_for(self, id: SituationId, state: State) -> Bool {
  id < @all.size
    and @all[id].room == state.room
    and every fact: Fact { state.has(fact) == lists(@facts, @all[id].facts, fact) }
}

spec fn lists(facts: [Fact], ids: [FactId], fact: Fact) -> Bool {
  any id in ids { facts.get(id) == fact }
}

// Two states get the same id just if they're the same.
pub proof fn same_id_if_same(
  situations: Situations,
  a: SituationId,
  first: State,
  b: SituationId,
  second: State,
) {
  require situations.stands_for(a, first), situations.stands_for(b, second)
  claim (a == b) == first.is_same(second)

  if first.is_same(second) {
    prove every number in situations.all[a].facts {
      first.has(situations.facts[number]) and situations.all[b].facts.has(number)
    }

    prove every number in situations.all[b].facts {
      second.has(situations.facts[number]) and situations.all[a].facts.has(number)
    }

    same_members_sorted(situations.all[a].facts, situations.all[b].facts, (x, y) => x < y)
  }

  if a == b {
    prove every item in first.items + second.items {
      first.has(:item(item)) and second.has(:item(item))
    }

    prove every flag in first.flags + second.flags {
      first.has(:flag(flag)) and second.has(:flag(flag))
    }
  }
}

pub fn Situations.new() -> Situations { Situations {} }

// Returns none if no state has had the fact.
pub fn Situations.id_of(self, fact: Fact) -> FactId? {
  claim every id: FactId { (result == id) == (@facts.get(id) == fact) }

  @fact_ids.get(fact)
}

// Each puzzle asks this of each move until its goal turns up, and a game can have many flags. Facts
// are numbered as they turn up, so until then a look at the last one is enough.
pub fn Situations.holds(self, id: SituationId, fact: FactId) -> Bool {
  claim result == @all[id].facts.has(fact)

  facts = @all[id].facts
  facts.last() is some(newest) and fact <= newest and facts.has(fact)
}

pub fn Situations.recognize(edit self, state: State) -> SituationId {
  claim result < @all.size and @all.size >= old @all.size
  claim @stands_for(result, state)
  claim every id: SituationId {
    every earlier: State {
      if (old self).stands_for(id, earlier) { @stands_for(id, earlier) }
    }
  }

  var facts = @number_facts(state)
  spec unsorted = facts
  facts.sort()
  facts.dedup()
  prove every id in facts { unsorted.has(id) }
  prove every fact: Fact { state.has(fact) == lists(@facts, facts, fact) }
  prove lists(@facts, facts, :room(state.room))
  if @ids.get(facts) is some(known) { return known }

  id = @all.size
  @ids[facts] = id
  @all.push(Situation { room: state.room, facts })
  id
}

fn Situations.number_facts(edit self, state: State) -> List<FactId> {
  claim @extends(old self)
  claim every id in result { id < @facts.size }
  claim every fact: Fact { state.has(fact) == lists(@facts, result, fact) }

  var facts: List<FactId> = [@fact_id(:room(state.room))]
  for index, item in state.items {
    invariant every fact: Fact {
      lists(@facts, facts, fact)
        == (fact == :room(state.room) or (fact is :item(name) and state.items[..index].has(name)))
    }

    facts.push(@fact_id(:item(item)))
  }

  for index, flag in state.flags {
    invariant every fact: Fact {
      lists(@facts, facts, fact)
        == if fact is :flag(name) { state.flags[..index].has(name) } else { state.has(fact) }
    }

    facts.push(@fact_id(:flag(flag)))
  }

  facts
}

// Whether it has only gained numbers for new facts.
spec fn Situations.extends(self, before: Situations) -> Bool {
  @all == before.all and identical(@ids, before.ids) and before.facts.is_prefix_of(@facts)
}

fn Situations.fact_id(edit self, take fact: Fact) -> FactId {
  claim @extends(old self) and @facts.get(result) == old fact

  if @fact_ids.get(fact) is some(known) { return known }

  id = @facts.size
  @fact_ids[fact] = id
  @facts.push(fact)
  id
}
