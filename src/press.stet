// The press and its rules. Nothing here waits or uses a port.
import ./barrel { Barrel, tick }
import ./recipe { Change, Recipe }

pub type Press {
  pub readonly clock: Duration = 0s,
  pub readonly recipe: Recipe,
  pub readonly barrel: Barrel,
}

pub fn Press.new() -> Press {
  recipe = Recipe.standard()
  Press { recipe, barrel: Barrel(recipe) }
}

pub fn Press.set(edit self, changes: [Change]) {
  @recipe = @recipe.changed(changes)
  @barrel.aim(@recipe)
}

pub fn Press.switch_heaters(edit self, is_on: Bool) { @barrel.switch_heaters(is_on) }

// Lets one tick pass.
pub fn Press.advance(edit self) {
  @clock += tick
  @barrel.advance()
}
