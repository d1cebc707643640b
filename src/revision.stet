// A committed version of the mine.
import bytes { Bytes }

pub type Revision { pub readonly number: Int }

pub Revision is Bytes

// The mine before anything has been committed.
pub fn Revision.empty() -> Revision { Revision { number: 0 } }
