# surveys

A file-based store for house survey records. `surveys --help` lists its commands.
