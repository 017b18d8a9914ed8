import ./notebook { Notebook }

// The walkways are divided into numbered spots, one stride apart, each with room for one person.
pub type Spot = Size

pub type Role = local | tourist(tour: Int) | guide(tour: Int)

pub data Hiker { id: Int, role: Role, notebook: Notebook = Notebook.blank() }
