import ./notebook { Notebook }

// The walkways are divided into numbered spots, one stride apart, each with room for one person.
pub type Spot = Size

pub type Role = local | tourist(tour: Int) | guide(tour: Int)

pub data Hiker { id: Int, role: Role, notebook: Notebook = Notebook.blank() }

// The id of the tour that they came with, which a local doesn't have.
pub fn Hiker.tour(self) -> Int? {
  (:guide(id) | :tourist(id)) = @role else return none
  id
}
