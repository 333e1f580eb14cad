"""What the scripts in test/ share. A script imports from here, and never from another script.

These modules read the input and the printed plan for themselves, and share no code with the program.
"""
