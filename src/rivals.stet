// Finds the names that a registered name may clash with. An index of the whole register would have
// each of an owner's thousands of spellings of a name find all the others.
import ./automaton { Automaton }
import ./family { Families, Family }
import ./index { Index }
import ./policy { Table }
import ./register { Registration }
import ./variants { rewrites }

// A family's *main* owner has the most names in it, and those of anyone else are *outsiders*. A
// main owner's name can only clash with an outsider, so the outsiders have an index of their own.
pub type RivalIndex {
  everyone: Index,
  outsiders: Index,
  outsider_positions: List<Size>,
  is_outsider: List<Bool>,
  family: List<Family>,
  pub readonly table: ProofOnly<Table>,
  pub readonly registrations: ProofOnly<List<Registration>>,
}
  claim @family.size == @registrations.size and @is_outsider.size == @registrations.size
  claim @outsider_positions == range_list(0, @registrations.size).filter(at => @is_outsider[at])
  claim identical(@everyone.table, @table) and @everyone.registrations == @registrations
  claim identical(@outsiders.table, @table)
    and @outsiders.registrations == @outsider_positions.map(at => @registrations[at])
  claim have_one_main_owner(@registrations, @family, @is_outsider)
  claim every i, first in @registrations {
    every j, second in @registrations {
      every word: List<Char> {
        if rewrites(@table, first.name, 0, word) and rewrites(@table, second.name, 0, word) {
          @family[i] == @family[j]
        }
      }
    }
  }

spec fn have_one_main_owner(
  registrations: [Registration],
  family: [Family],
  is_outsider: [Bool],
) -> Bool {
  family.size == registrations.size
    and is_outsider.size == family.size
    and every i, first in registrations {
      every j, second in registrations {
        family[i] != family[j] or is_outsider[i] or is_outsider[j] or first.owner == second.owner
      }
    }
}

// Returns, for each name, whether it's an outsider.
fn find_outsiders(registrations: [Registration], family: [Family]) -> List<Bool> {
  proved require family.size == registrations.size
  claim have_one_main_owner(registrations, family, result)

  var counts = Map<(Family, Str), Int>(), main_owners = Map<Family, (Str, Int)>()
  for position, each in registrations {
    edit count = counts.get_or_insert((family[position], each.owner), 0)
    count += 1
    edit main = main_owners.get_or_insert(family[position], (each.owner, count))
    if count > main.1 { main = (each.owner, count) }
  }

  List.filled_by(registrations.size, position => {
    main_owners.get(family[position])?.0 != registrations[position].owner[..]
  })
}

pub fn RivalIndex.new(table: Table, registrations: [Registration]) -> RivalIndex {
  from registrations
  claim identical(result.table, table) and result.registrations == registrations

  families = Families(table)
  family = registrations.map(each => families.of(each.name))
  is_outsider = find_outsiders(registrations, family)
  positions: List<Size> = List.filled_by(registrations.size, position => position)
  outsider_positions = positions.filter(position => is_outsider[position])
  RivalIndex {
    everyone: Index(table, registrations),
    outsiders: Index.of_some(table, registrations, outsider_positions),
    outsider_positions,
    is_outsider,
    family,
    table: proof_only(table),
    registrations: proof_only(registrations),
  }
}

// Returns the positions of the later names that the one at `position` may clash with, in order.
pub fn RivalIndex.after(self, position: Size, bundle: Automaton, max_steps: Size) -> List<Size> {
  proved require position < @registrations.size
  claim every j in 0..result.size {
    position < result[j] < @registrations.size and every i in 0..j { result[i] < result[j] }
  }

  // No name of another owner is missed that shares a variant in the bundle.
  claim every other in position + 1..@registrations.size {
    (first, second) = (@registrations[position], @registrations[other])
    if first.owner != second.owner and any word: List<Char> {
      bundle.accepts(word)
        and rewrites(@table, first.name, 0, word)
        and rewrites(@table, second.name, 0, word)
    } {
      any found in result { found == other }
    }
  }

  found = if @is_outsider[position] {
    @everyone.candidates(bundle, max_steps)
  } else {
    @outsiders.candidates(bundle, max_steps).map(at => @outsider_positions[at])
  }

  // A costly search may leave in other families. Which pairs are compared mustn't depend on which
  // index was used, since a comparison might be refused.
  found.filter(other => other > position and @family[other] == @family[position])
}
