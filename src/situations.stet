// Recognizes a return to the same situation, by giving equal situations the same id.
import json { Json }

pub type SituationId = Size
pub type FactId = Size

// A situation as a log records it.
pub data State is Json { room: Text, items: List<Text>, flags: List<Text> }

pub type Fact = room(Text) | item(Text) | flag(Text)

// `facts` includes the room, and is sorted, with no repeats.
pub data Situation { room: Text, facts: List<FactId> }

pub type Situations {
  pub readonly all: List<Situation> = [],
  pub readonly facts: List<Fact> = [],
  ids: Map<List<FactId>, SituationId> = Map(),
  fact_ids: Map<Fact, FactId> = Map(),
}
  claim every _, id in @ids { id < @all.size }

pub fn Situations.new() -> Situations { Situations {} }

pub fn Situations.recognize(edit self, state: State) -> SituationId {
  claim result < @all.size and @all.size >= old @all.size

  var facts: List<FactId> = [@fact_id(:room(state.room))]
  for item in state.items { facts.push(@fact_id(:item(item))) }
  for flag in state.flags { facts.push(@fact_id(:flag(flag))) }
  facts.sort()
  facts.dedup()
  if @ids.get(facts) is some(known) { return known }

  id = @all.size
  @ids[facts] = id
  @all.push(Situation { room: state.room, facts })
  id
}

fn Situations.fact_id(edit self, take fact: Fact) -> FactId {
  if @fact_ids.get(fact) is some(known) { return known }

  id = @facts.size
  @fact_ids[fact] = id
  @facts.push(fact)
  id
}
