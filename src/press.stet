// The press and its rules. Nothing here waits or uses a port.
import ./recipe { Change, Recipe }

pub type Press { pub readonly recipe: Recipe }

pub fn Press.new() -> Press { Press { recipe: Recipe.standard() } }

pub fn Press.set(edit self, changes: [Change]) { @recipe = @recipe.changed(changes) }
