// A committed version of the mine.
import bytes { Bytes }
import ./network { Network }

pub type Revision { pub readonly number: Int, pub readonly network: Frozen<Network> }

pub Revision is Bytes

// The mine before anything has been committed.
pub fn Revision.empty() -> Revision { Revision { number: 0, network: Frozen.of(Network.empty()) } }
