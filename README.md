# Split Test Readout
Reads the visitor and purchase counts of a website experiment from CSV, and reports on them.
