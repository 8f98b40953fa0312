# The Morning After the Batch
A full-screen recovery queue for failed overnight jobs.
