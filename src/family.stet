// Sorts names into families, so that two names of different families never share a spelling.
//
// Letters are *kin* if a chain of substitutions links them. A variant only ever swaps letters for
// their kin, so it has the same pattern of kin as its name, and that pattern is the family.
import ./hashing
import ./policy { Substitution, Table }
import ./variants { fits, rewrites }

part proofs/family

// A hash of the pattern, and the kin that it ends with. If two patterns have the same hash, their
// families are taken for one, which only costs time.
pub type Family { hash: u64 = 0, last: Char? = none }

// The lowest of a letter's kin stands for them all.
type Kin { lowest: Map<Char, Char> = Map() }

fn Kin.of(self, letter: Char) -> Char { @lowest.get(letter) else letter }

fn Kin.links(self, each: Substitution) -> Bool {
  kin = @of(each.original[0])
  each.original.all(letter => @of(letter) == kin)
    and each.replacement.all(letter => @of(letter) == kin)
}

fn Kin.new(substitutions: [Substitution]) -> Kin {
  claim every each in substitutions { result.links(each) }

  var kin = Kin {}
  while not substitutions.all(each => kin.links(each)) {
    for each in substitutions {
      letters = each.original + each.replacement
      lowest = letters.map(letter => kin.of(letter)).min() else panic("no side is empty")
      for letter in letters { kin.lowest[letter] = lowest }
    }
  }

  kin
}

// `elastic` has the kin whose runs a substitution can make longer or shorter. A pattern has each
// such run just once, however long it is.
pub type Families { kin: Kin, elastic: Set<Char>, pub readonly table: ProofOnly<Table> }
  claim every each: Substitution {
    if @table.has(each) {
      @kin.links(each)
        and (each.original.size == each.replacement.size or @elastic.has(@kin.of(each.original[0])))
    }
  }

pub fn Families.new(table: Table) -> Families {
  claim identical(result.table, table)

  substitutions = table.all()
  kin = Kin(substitutions)
  resizing = substitutions.filter(each => each.original.size != each.replacement.size)
  elastic = Set.of(resizing.map(each => kin.of(each.original[0])))
  Families { kin, elastic, table: proof_only(table) }
}

fn Families.extend(self, start: Family, kin: Char) -> Family {
  if start.last == kin and @elastic.has(kin) { return start }
  Family { hash: hashing.with_letter(start.hash, kin), last: kin }
}

spec fn Families.after(self, start: Family, word: [Char]) -> Family {
  decreases word.size

  if word.size == 0 { start } else { @after(@extend(start, @kin.of(word[0])), word[1..]) }
}

pub spec fn Families.of_word(self, word: [Char]) -> Family { @after(Family {}, word) }

pub fn Families.of(self, name: [Char]) -> Family {
  // Each of the name's variants is of this family.
  claim every word: List<Char> {
    if rewrites(@table, name, 0, word) { @of_word(word) == result }
  }

  var family = Family {}
  for at, letter in name {
    invariant @after(family, name[at..]) == @of_word(name)

    family = @extend(family, @kin.of(letter))
  }

  prove every word: List<Char> {
    if rewrites(@table, name, 0, word) { @of_word(word) == @of_word(name) }
  } by {
    rewriting_keeps_family(self, Family {}, name, 0, word)
  }

  family
}
