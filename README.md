# admission

A Stet package that gives frequently seen identifiers their own rows in a fixed weight array, and sends rare ones to shared rows.
