# These substitutions overlap so heavily that a long name can meet the limit on work.
max-length 63

o = oo = ou = u
u = uu = w
