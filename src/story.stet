// One revision of the story, ready to be played. Scenes and variables are numbered.
import ./condition { Condition, Value }

pub const start: Size = 0  // the scene where every reader begins

pub type Change = set(Value) | add(amount: Value, low: Value, high: Value)
pub data Effect { variable: Size, change: Change }

// A choice has at most one effect for each variable.
pub data Choice { label: Text, when: Condition, effects: List<Effect>, to: Size }

pub data Scene { name: Text, tags: List<Text>, choices: List<Choice> }

pub data Story {
  revision: Int,
  variable_numbers: Map<Text, Size>,
  initial: List<Value>,
  scenes: List<Scene>,
}

// Returns what a variable holds after this choice, given what it held before.
pub fn Choice.value_after(self, variable: Size, value: Value) -> Value {
  effect = @effects.first_where(effect => effect.variable == variable) else return value
  match effect.change {
    :set(new_value) => new_value
    :add(amount, low, high) => Value((Int(value) + amount).clamp(low, high))
  }
}
