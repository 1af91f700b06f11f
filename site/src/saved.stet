// The register as it's kept in the browser. Every change to it goes through here.
import storage
import ./rules/register { Register, TargetMinutes }
import ./rules/samples

live slot = storage.slot("register", samples.sample_register())

pub live register = @slot.value
pub live target = @register.target()

pub fn set_target(minutes: TargetMinutes) { @slot.change(it => it.target_minutes = minutes) }
