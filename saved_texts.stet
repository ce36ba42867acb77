// What a save keeps of the texts that one class's objects hold. Slots that shared a text share it
// again after a load, and a lasting text stays one, so that a routine's memo still works for it.
//
// A slot's text is saved as a code: four times its position in a list, plus which list that is.
import ./refusals { BadSave }
import ./texts { Texts, blank_text, is_counted }

// The constants aren't saved here, since linking the class's routines stores them again.
const in_constants = 1
const in_lasting = 2
const in_counted = 3

// For a slot that has never been given a text.
const blank_code = 0

internal data SavedTexts { lasting: List<Text> = [], counted: List<Text> = [] }

internal type TextSaver {
  internal saved: SavedTexts = SavedTexts {},
  // The codes of the texts that may come up again, by their numbers.
  codes: Map<Int, Int>,
}

internal fn TextSaver.new(constants: [Int]) -> TextSaver {
  var codes = Map.of_pairs([(blank_text, blank_code)])
  for at, id in constants { codes[id] = at * 4 + in_constants }
  TextSaver { codes }
}

// Call this once for each slot.
internal fn TextSaver.code_of(edit self, id: Int, texts: Texts) -> Int {
  is_shared = texts.may_be_shared(id)
  if is_shared and @codes.get(id) is some(known) { return known }

  edit list = if is_counted(id) { @saved.counted } else { @saved.lasting }
  code = list.size * 4 + if is_counted(id) { in_counted } else { in_lasting }
  list.push(texts.get(id))
  if is_shared { @codes[id] = code }
  code
}

// The texts' numbers in the loaded world. It's a holder of each until it's finished.
internal type TextLoader { constants: List<Int>, lasting: List<Int>, counted: List<Int> }

internal fn TextLoader.new(saved: SavedTexts, constants: [Int], edit texts: Texts) -> TextLoader {
  lasting = saved.lasting.map(text => texts.add_lasting(text))
  TextLoader { constants, lasting, counted: saved.counted.map(text => texts.add(text)) }
}

// Returns a text's number, and makes the caller one of its holders. Returns none for a blank slot.
internal fn TextLoader.hold(self, code: Int, edit texts: Texts) -> Int? fails BadSave {
  if code == blank_code { return none }
  list = match code % 4 {
    saved_texts.in_constants => @constants
    saved_texts.in_lasting => @lasting
    saved_texts.in_counted => @counted
    else => fail :damaged
  }

  id = list.get(code / 4) else fail :damaged
  texts.retain(id)
  id
}

internal fn TextLoader.finish(take self, edit texts: Texts) {
  for id in @counted { texts.release(id) }
}
