// Shows that a search for room comes to an end.
part of rotas

proof fn subset_is_smaller(some_names: Set<Name>, names: Set<Name>) {
  require every name in some_names { names.has(name) }
  claim some_names.size <= names.size
  claim every name in names { some_names.has(name) or some_names.size < names.size }

  pigeonhole(some_names.keys(), name => name, names.keys())
}
