// A student's tokens. No balance is saved. It's worked out from the price that each version keeps,
// so it can't disagree with the work.
part of state

pub fn State.allowance(self, course_id: Str) -> Int? { @courses.get(course_id)?.details.allowance }

pub fn State.extra(self, course_id: Str, student_id: Str, reader: Reader) -> TokenCount {
  stored = @extra_tokens.get((course_id, student_id)) else return 0
  stored.read(reader) else panic("the reader is for someone else's tokens")
}

// One for each of a piece's versions, oldest first. This doesn't copy their text.
pub fn State.receipts(self, piece: PieceKey, reader: Reader) -> List<Receipt> {
  claim result.size == @version_count(piece)
  claim every i, receipt in result {
    unsealed(@versions.row((piece.0, piece.1, piece.2, i + 1))) is some(version)
      and receipt
        == Receipt { number: i + 1, price: version.price, handed_in_at: version.handed_in_at }
  }

  List.filled_by(@newest_number(piece), i => {
    receipt = @versions.read((piece.0, piece.1, piece.2, i + 1), stored => {
      version = stored.read(reader) else panic("the reader is for someone else's work")
      Receipt { number: i + 1, price: version.price, handed_in_at: version.handed_in_at }
    })

    receipt else panic("the versions have no gaps")
  })
}

// The versions of a piece whose tokens haven't come back.
pub fn State.spent_on(self, piece: PieceKey, reader: Reader) -> List<Receipt> {
  due = @due(piece, reader)
  @receipts(piece, reader).filter(receipt => receipt.is_spent(due))
}

pub fn State.posted_ids(self, course_id: Str) -> List<Text> {
  claim result.all_distinct(id => id)
  claim every id: Text { result.has(id) == @assignments.has((course_id, id)) }

  @assignments.all().under(course_id).keys().map(key => key.1)
}

// This stands apart from the adding up, so that a proof can compare two runs of it.
pub fn State.spent_on_each(
  self,
  course_id: Str,
  ids: [Text],
  student_id: Str,
  reader: Reader,
) -> List<Int> {
  claim result.size == ids.size
  claim every i, id in ids {
    @spent_on((course_id, id, student_id), reader) returns _
      and result[i] == @spent_on((course_id, id, student_id), reader).size
  }

  ids.map(id => Int(@spent_on((course_id, id, student_id), reader).size))
}

// This is none if the course's tokens are off.
pub fn State.tokens_left(self, course_id: Str, student_id: Str, reader: Reader) -> Int? {
  allowance = try @allowance(course_id)
  spent = @spent_on_each(course_id, @posted_ids(course_id), student_id, reader)
  allowance + @extra(course_id, student_id, reader) - spent.sum()
}

pub fn State.next_price(self, piece: PieceKey, reader: Reader, now: Moment) -> Price {
  claim result == @saved_price(piece, now)

  if @allowance(piece.0) is none { return :free }
  has_revised = @receipts(piece, reader).any(receipt => receipt.price is :first_revision)
  price_at(now, @due(piece, reader), @status(piece, reader), has_revised)
}
