// Recipes and signatures that the tests share.
import ../share/recipe { Dilution, Mass, Name, Purity, Recipe, Volume, Weighing }
import ./register { Signature }

pub const noon = Moment.epoch() + 36h

pub fn signed_by(name: Str, at: Moment = noon) -> Signature {
  Signature { user_id: name, name, at }
}

// With the defaults, this comes to 996.99 mg/L.
pub fn stock(purity: Purity = 99.5, mass: Mass = 100.2) -> Recipe {
  Recipe {
    name: "Caffeine stock",
    method: :weighing(Weighing { substance: "Caffeine", lot: "K-77", mass, purity }),
    volume: 100,
    solvent: "Methanol",
  }
}

pub fn dilution(source: Int, aliquot: Volume, volume: Volume, name: Name = "Dilution") -> Recipe {
  Recipe { name, method: :dilution(Dilution { source, aliquot }), volume, solvent: "Water" }
}
