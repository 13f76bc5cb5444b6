// Where a job is going, which decides its scenery.
pub table Place | label: Str {
  farm          | "Farm"
  beach         | "Beach"
  school        | "School"
  quarry        | "Quarry"
  mountain      | "Mountain"
  dinosaur      | "Dino dig"
}
