// Which unit the page shows its weights in. The game never reads this, so it can't change a load,
// a message or a star.
import storage
import ./rules/units { Unit }

live saved = storage.slot("unit", Unit.kg)
pub live unit = @saved.value

pub fn choose(next: Unit) { @saved.set(next) }
