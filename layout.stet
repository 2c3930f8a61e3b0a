// How vectors are divided among priority levels, and which of two vectors goes first.

// Vectors and processors have 32-bit numbers, as they do in a guest's registers.
pub const max_count = 0xffff_ffff

pub type Count = Int where 1 <= it <= max_count

// Level 0 has the first `vectors_per_level` vectors, level 1 the next, and so on. A higher level is
// more urgent.
pub type Layout { pub readonly levels: Count, pub readonly vectors_per_level: Count }
  where levels * vectors_per_level <= max_count

// Returns none if there would be more than `max_count` vectors.
internal fn Layout.of(levels: Count, vectors_per_level: Count) -> Layout? {
  claim (result is none) == (levels * vectors_per_level > max_count)
  claim if result is some(layout) {
    layout.levels == levels and layout.vectors_per_level == vectors_per_level
  }

  if levels > max_count / vectors_per_level { return none }
  Layout { levels, vectors_per_level }
}

pub fn Layout.vector_count(self) -> Count { @levels * @vectors_per_level }

pub fn Layout.has_vector(self, vector: Int) -> Bool { 0 <= vector < @vector_count() }

pub fn Layout.level_of(self, vector: Int) -> Int {
  require @has_vector(vector)
  claim 0 <= result < @levels
  claim result * @vectors_per_level <= vector < (result + 1) * @vectors_per_level

  Int(u32(vector) / u32(@vectors_per_level))
}

// A vector's rank is its place in the order of arbitration, where rank 0 wins over all others. With
// three levels of two, ranks 0 to 5 are vectors 4, 5, 2, 3, 0 and 1. So to arbitrate is just to
// find the lowest rank.
internal fn Layout.rank_of(self, vector: Int) -> Int {
  require @has_vector(vector)
  claim 0 <= result < @vector_count()

  level = @level_of(vector)
  @ranks_from_level(level + 1) + (vector - level * @vectors_per_level)
}

// Ranking only reverses the order of the levels, so doing it again undoes it.
internal fn Layout.vector_at(self, rank: Int) -> Int {
  require 0 <= rank < @vector_count()
  claim @has_vector(result) and @rank_of(result) == rank

  @rank_of(rank)
}

// Returns the level of the vector at this rank. It shares its division with `vector_at`.
internal fn Layout.level_at(self, rank: Int) -> Int {
  require 0 <= rank < @vector_count()
  claim result == @level_of(@vector_at(rank))

  @levels - 1 - @level_of(rank)
}

// Returns how many vectors are at this level or above. They have the lowest ranks.
internal fn Layout.ranks_from_level(self, level: Int) -> Int {
  require 0 <= level <= @levels
  claim 0 <= result <= @vector_count()

  (@levels - level) * @vectors_per_level
}

// The rule of arbitration: the higher level wins, and a tie goes to the lower vector.
pub spec fn Layout.wins_over(self, vector: Int, other: Int) -> Bool {
  level = vector / @vectors_per_level
  other_level = other / @vectors_per_level
  level > other_level or level == other_level and vector < other
}

internal proof fn ranks_follow_arbitration(layout: Layout, vector: Int, other: Int) {
  require layout.has_vector(vector), layout.has_vector(other)
  claim (layout.rank_of(vector) < layout.rank_of(other)) == layout.wins_over(vector, other)
  claim (layout.rank_of(vector) == layout.rank_of(other)) == (vector == other)
}
