name,wkt
Upper reach,"POLYGON ((468190 780720, 468159 780840, 468128 780960, 468106 781080, 468095 781200, 468100 781320, 468118 781440, 468208 781440, 468190 781320, 468185 781200, 468196 781080, 468218 780960, 468249 780840, 468280 780720, 468190 780720))"
Lower reach,"POLYGON ((468165 780000, 468196 780120, 468221 780240, 468234 780360, 468232 780480, 468217 780600, 468190 780720, 468280 780720, 468307 780600, 468322 780480, 468324 780360, 468311 780240, 468286 780120, 468255 780000, 468165 780000))"
