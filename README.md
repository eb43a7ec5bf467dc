# Trucks That Drown Each Other

A UDP server that collects files from waste collection trucks at a depot whose radios interfere.
