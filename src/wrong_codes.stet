// The limit on guessing join codes. The counts are kept in memory and not in the store, since a
// change that's refused saves nothing.
import rate_limit { Window }

// server/rate can only let a right code off with a bucket, which would refill within the hour.
const limit = rate_limit.WindowLimit { n: 10, per: 1h }

pub locked port WrongCodes = Counts { admit }

// By user id, for those who have ever tried a wrong code.
pub data Counts { windows: Map<Text, Window> = Map() }

// Returns false if the account has to wait, and then counts nothing. It tests and counts in one
// step, so that codes which come together can't all get in.
pub fn Counts.admit(edit self, user_id: Str, is_wrong: Bool, now: MonotonicTime) -> Bool {
  if is_wrong {
    return @windows.get_or_insert(user_id, Window.new()).try_take(limit, now) is :allowed
  }

  window = @windows.get(user_id) else return true
  window.remaining(limit, now) > 0
}
