# Wadi flood model ensemble

Tests runoff models against past storms, to forecast floods at road crossings. See SPEC.md.
