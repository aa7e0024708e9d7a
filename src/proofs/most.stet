// Why the clay that's enough for a cane is enough for any shorter one.
part of most

proof fn enough_for_less(procedure: Procedure, shorter: Length, longer: Length) {
  require shorter <= longer
  require trial(procedure, shorter) returns _
  claim if trial(procedure, longer) returns :enough { trial(procedure, shorter) is :enough }

  if trial(procedure, longer) returns :enough {
    measures_less(procedure, shorter, longer)
    shelf = procedure.recipe.shelf
    (less, more) = (procedure.measure(shorter).added, procedure.measure(longer).added)
    less_is_never_short(shelf, less, shelf.weigh_out(less), more, shelf.weigh_out(more))
  }
}
