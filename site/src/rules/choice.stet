// Which valley is meant, of all those that can be opened.
import ./design { Design }
import ./kept { Id }
import ./levels

// A story valley or the surprise one, or else one that was made in a workshop. If that isn't on the
// shelf it has no id, so it can't be taken for a valley that's put there later.
pub type Choice = numbered(Int) | own(Id) | unsaved(Design)

// The story is numbered from 0, and the surprise valley comes after it.
pub const surprise_number: Int = levels.all.size
pub const surprise_valley = Choice.numbered(surprise_number)
