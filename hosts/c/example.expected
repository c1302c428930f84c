shirt 0: good
shirt 1: good
shirt 2: good
shirt 3: reject, blames station 1
shirt 4: reject, blames station 1
shirt 5: good
shirt 6: good
shirt 7: good
cleaning is needed after 4 shirts
206 good shirts an hour
