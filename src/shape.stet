// How many nodes and pages a store has.

pub const max_nodes = 255

pub type NodeNumber = Int where 1 <= it <= max_nodes
pub type PageCount = Int where 1 <= it < 1 << 32

// The size of a store, which is fixed when it's created.
pub data Shape { nodes: NodeNumber, pages: PageCount }
