// One shot: how it was molded, and the cups that came of it.
import ./inspection { Cup }
import ./mold { Cavity, Mold, cavity_count, per_cavity }
import ./molding { Molding }
import ./recipe { Recipe }
import ./screw { Melt }
import ./valve

pub type Shot {
  pub readonly recipe: Recipe,
  pub readonly melt: Melt,
  pub readonly mold: Mold,  // as it was before the melt came in
  pub readonly leak: F64,
  pub readonly molding: Molding,
  pub readonly cups: [Cup; cavity_count],
}
  // The recipe isn't just a label: the shot was molded with it, and each cup judged by it.
  claim identical(@molding, Molding(@recipe, @mold, @melt.temperature, @leak))
  claim every cavity: Cavity {
    identical(@cups[Int(cavity)], inspection.inspect(@molding.parts[Int(cavity)], @melt, @recipe))
  }

  // Without a leak, the cups' weight explains the cushion.
  claim if @leak == 0.0 { not (@cushion_shortfall() > 0.001) }

pub fn Shot.new(recipe: Recipe, mold: Mold, melt: Melt, leak: F64 = 0.0) -> Shot {
  claim result.recipe == recipe
  claim identical((result.mold, result.melt, result.leak), (mold, melt, leak))

  molding = Molding(recipe, mold, melt.temperature, leak)
  cups = per_cavity(cavity => inspection.inspect(molding.parts[Int(cavity)], melt, recipe))
  Shot { recipe, melt, mold, leak, molding, cups }
}

pub fn Shot.time_in_mold(self) -> Duration {
  @molding.fill_time + @recipe.hold_time() + @recipe.cool_time()
}

pub fn Shot.cushion_shortfall(self) -> F64 {
  valve.cushion_shortfall(@recipe.number(:shot_size), @molding.cushion(), @molding.weight())
}

// Gives the mold the heat that the cups lost in it.
pub fn Shot.warm(self, edit mold: Mold) {
  for part in @molding.parts {
    mold.absorb(part.cavity, part.weight(), @melt.temperature - part.temperature)
  }
}
