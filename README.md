# mcdc

Test pairs for Boolean rules, for modified condition and decision coverage (MC/DC).
