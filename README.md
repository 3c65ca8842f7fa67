# Sorting the Suitcases

A command that races sorting methods on tagged luggage. So far it only reads the luggage.
