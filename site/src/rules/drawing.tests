import ./hallway { Hallway, Plan }
import ./load { Load }

// A drawing's hallway, and the word that lies in it. Unlike a job, it needn't have a solution.
pub fn read(drawing: Str) -> (Hallway, Load) {
  plan = Plan.read(drawing)
  (plan.hallway, Load.of(plan.word, plan.squares) else panic("the drawing has no word"))
}
