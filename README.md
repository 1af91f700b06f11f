# Store Backup Power Register

Works out how long each supermarket can keep selling after the power fails.
