# Lost gas plant production

An HTTP service on Postgres that explains each day's shortfall in liquefied gas, by charging the
lost tonnes to whichever limit was holding production back. SPEC.md describes it.
