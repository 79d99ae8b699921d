// What a version costs, and a proof that it takes just that from its student. Nothing here runs.
part of state

// The price of a piece's next version.
pub spec fn State.saved_price(self, piece: PieceKey, now: Moment) -> Price {
  opaque

  if @courses.row(piece.0)?.details.allowance is none { return :free }
  if @saved_status(piece) is not :returned {
    return if @saved_due(piece) is some(due) and now > due { :lateness } else { :free }
  }

  if @has_revised(piece) { :later_revision } else { :first_revision }
}

pub spec fn State.has_revised(self, piece: PieceKey) -> Bool {
  any i in 0..@version_count(piece) {
    unsealed(@versions.row((piece.0, piece.1, piece.2, i + 1)))?.price is some(:first_revision)
  }
}

// Whether all that has changed is that the piece has another version, which came now at its price.
pub spec fn State.has_only_handed_in(self, before: State, piece: PieceKey, now: Moment) -> Bool {
  any number: Int {
    key = (piece.0, piece.1, piece.2, number)
    number == before.version_count(piece) + 1
      and @has_only_added_version(before, key)
      and unsealed(@versions.row(key)) is some(version)
      and version.handed_in_at == now
      and version.price == before.saved_price(piece, now)
  }
}

proof fn its_piece_pays(before: State, after: State, piece: PieceKey, now: Moment, reader: Reader) {
  require after.has_only_handed_in(before, piece, now)
  claim if before.spent_on(piece, reader) returns x {
    if after.spent_on(piece, reader) returns y {
      y.size == x.size + before.saved_price(piece, now).tokens
    }
  }

  prove after.version_count(piece) == before.version_count(piece) + 1
  prove after.saved_due(piece) == before.saved_due(piece)

  if before.receipts(piece, reader) returns earlier {
    if after.receipts(piece, reader) returns later {
      prove identical(later, earlier + [later[earlier.size]])
      prove later[earlier.size].is_spent(before.saved_due(piece))
        == (before.saved_price(piece, now).tokens == 1)
    }
  }
}

proof fn no_other_piece_pays(
  before: State,
  after: State,
  piece: PieceKey,
  now: Moment,
  reader: Reader,
  other: PieceKey,
) {
  require after.has_only_handed_in(before, piece, now) and other != piece
  claim if before.spent_on(other, reader) returns x {
    if after.spent_on(other, reader) returns y { y.size == x.size }
  }

  prove after.version_count(other) == before.version_count(other)
  prove after.saved_due(other) == before.saved_due(other)

  if before.receipts(other, reader) returns earlier {
    if after.receipts(other, reader) returns later { prove identical(later, earlier) }
  }
}

proof fn one_term_grows(x: [Int], y: [Int], at: Int, more: Int) {
  require x.size == y.size and 0 <= at < x.size and y[at] == x[at] + more
  require every i in 0..x.size { i == at or x[i] == y[i] }
  claim y.sum() == x.sum() + more

  prove identical(x.without(at), y.without(at))

  sum_without(x, at, it => it)
  sum_without(y, at, it => it)
}

pub proof fn version_takes_its_price(
  before: State,
  after: State,
  piece: PieceKey,
  now: Moment,
  reader: Reader,
) {
  require after.has_only_handed_in(before, piece, now)
    and before.assignments.has((piece.0, piece.1))
  claim if before.tokens_left(piece.0, piece.2, reader) returns some(had) {
    if after.tokens_left(piece.0, piece.2, reader) returns some(left) {
      left == had - before.saved_price(piece, now).tokens
    }
  }

  if before.posted_ids(piece.0) returns ids {
    if before.spent_on_each(piece.0, ids, piece.2, reader) returns x {
      if after.spent_on_each(piece.0, ids, piece.2, reader) returns y {
        if ids.find(piece.1) is some(at) {
          its_piece_pays(before, after, piece, now, reader)
          prove every i in 0..ids.size {
            if i != at { x[i] == y[i] }
          } by {
            if i != at {
              no_other_piece_pays(before, after, piece, now, reader, (piece.0, ids[i], piece.2))
            }
          }

          one_term_grows(x, y, at, before.saved_price(piece, now).tokens)
        }
      }
    }
  }
}
