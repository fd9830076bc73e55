import ./route { Route }
import ./street { Street }
import ./words { Word }

// `endings` are the words that are known to reach the mayor, and `true_route` brings him the goat.
pub data Level { name: Text, motto: Text, street: Street, endings: List<Word>, true_route: Route }
