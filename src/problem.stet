// Why a chain couldn't be made, or an edit was refused. An Int is the number of a node.
pub type Problem = no_such_node(Int) | linked_to_itself(Int) | not_connected(Int)

Problem is Shown {
  fn text(self) -> Text {
    match self {
      :no_such_node(node) => "there is no node {node}"
      :linked_to_itself(node) => "node {node} is linked to itself"
      :not_connected(node) => "node {node} isn't connected to the root"
    }
  }
}
