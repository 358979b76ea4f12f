# Snails at the Gate

An HTTP service for a slow game among friends. Each defends a lettuce bed, and sends waves of snails
to raid the others' overnight.
