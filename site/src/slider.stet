// A slider that a finger can scroll the page from.
