# scopegraph

Works out what each reference means, in a graph of scopes that nest and import from one another.
