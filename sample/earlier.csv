id,name,system,part_of,kg,basis,x,y,z,x2,y2,z2
111-1,Bottom plating port,Hull > Shell,,14650,calculated,2,2.1,0.35,39,,
111-2,Bottom plating starboard,Hull > Shell,,14650,calculated,2,-2.1,0.35,39,,
111-3,Side plating port,Hull > Shell,,11320,calculated,-1,4.3,2.6,41,,
111-4,Side plating starboard,Hull > Shell,,11320,calculated,-1,-4.3,2.6,41,,
114-1,Bar keel,Hull > Shell,,3180,calculated,3,0,0,39,,
116-1,Frames and floors,Hull > Framing,,24700,calculated,0,0,1.5,40,,
116-2,Engine girders,Hull > Framing,,4100,calculated,5,0,0.7,17,,
116-3,Welds and brackets,Hull > Framing,,5200,guessed,0,0,2.9,40,,
121-1,Aft peak bulkhead,Hull > Bulkheads,,1720,weighed,4,0,2.7,,,
121-2,Engine room bulkhead,Hull > Bulkheads,,2610,weighed,18,0,2.2,,,
121-3,Hold bulkhead,Hull > Bulkheads,,2480,weighed,28,0,2.2,,,
121-4,Collision bulkhead,Hull > Bulkheads,,1190,weighed,38,0,2.6,,,
131-1,Main deck,Hull > Decks,,22400,calculated,-1,0,4.19,41,,
131-2,Tank top,Hull > Decks,,7900,calculated,18,0,1.2,34,,
131-3,Forecastle deck,Hull > Decks,,9800,calculated,18,0,6.69,42,,
150-0,Wheelhouse module,Hull > Superstructure,,6400,guessed,28.1,0,8.05,,,
150-1,Wheelhouse shell,Hull > Superstructure,150-0,4300,calculated,28,0,8.1,,,
150-2,Wheelhouse windows,Outfit > Joinery,150-0,900,guessed,29,0,8.4,,,
150-3,Bridge console,Electrical > Navigation,150-0,1100,guessed,30.5,0,7.3,,,
151-1,Deckhouse sides,Hull > Superstructure,,8600,calculated,18,0,5.45,40,,
171-1,Mast,Hull > Superstructure,,1100,guessed,26,0,9.2,25.5,,14.5
233-0,Main engine port,Propulsion > Engines,,8000,guessed,12.1,1.9,1.85,,,
233-1,Engine block port,Propulsion > Engines,233-0,6900,calculated,12.5,1.9,1.9,,,
233-2,Gearbox port,Propulsion > Engines,233-0,1400,guessed,10,1.9,1.5,,,
233-3,Starter motor port,Electrical > Power,233-0,90,guessed,11,2.3,1.4,,,
234-0,Main engine starboard,Propulsion > Engines,,8000,guessed,12.1,-1.9,1.85,,,
234-1,Engine block starboard,Propulsion > Engines,234-0,6900,calculated,12.5,-1.9,1.9,,,
234-2,Gearbox starboard,Propulsion > Engines,234-0,1400,guessed,10,-1.9,1.5,,,
234-3,Starter motor starboard,Electrical > Power,234-0,90,guessed,11,-2.3,1.4,,,
243-1,Shaft port,Propulsion > Shafting,,1385,weighed,1.2,1.9,0.9,9.4,,1.4
243-2,Shaft starboard,Propulsion > Shafting,,1379,weighed,1.2,-1.9,0.9,9.4,,1.4
245-1,Propeller port,Propulsion > Shafting,,612,weighed,1,1.9,0.9,,,
245-2,Propeller starboard,Propulsion > Shafting,,609,weighed,1,-1.9,0.9,,,
259-1,Exhaust uptakes,Propulsion > Exhaust,,1900,guessed,14.5,0,3,17,,11
237-1,Bow thruster,Propulsion > Thruster,,2300,calculated,36,0,1,,,
311-1,Generator port,Electrical > Power,,2140,weighed,16,3,1.9,,,
311-2,Generator starboard,Electrical > Power,,2140,weighed,16,-3,1.9,,,
313-1,Battery bank,Electrical > Power,,3600,guessed,16,-3.2,1.8,,,
324-1,Main switchboard,Electrical > Power,,1250,calculated,17.4,0,2.8,,,
321-1,Main cable run,Electrical > Cables,,3850,guessed,2,-3.8,3.9,37,,
321-2,Riser to wheelhouse,Electrical > Cables,,430,guessed,25,-2,3.9,,,8.8
451-1,Radar scanners,Electrical > Navigation,,164,weighed,25.7,0,13,,,
461-1,Multibeam sonar,Electrical > Navigation,,780,guessed,31,0,-0.3,,,
521-1,Fire main,Piping > Sea water,,1460,calculated,2,3.7,3.8,39,,
529-1,Bilge main,Piping > Sea water,,1175,guessed,1,0.4,0.6,37,,
529-2,Bilge and fire pumps,Piping > Sea water,,540,weighed,7,3.2,1.1,,,
541-1,Fuel transfer line,Piping > Fuel,,347,calculated,9.5,3,3,24,2,0.4
541-0,Purifier skid,Piping > Fuel,,695,weighed,7.5,-3.3,1.5,,,
541-2,Purifier,Piping > Fuel,541-0,480,calculated,7.5,-3.3,1.6,,,
541-3,Skid pipework,Piping > Fuel,541-0,260,guessed,7,-3.3,1.2,8,,
533-1,Fresh water main,Piping > Fresh water,,395,guessed,31,1,0.6,19,,5.9
512-1,Ventilation ducts,Piping > Air,,2100,guessed,18,0.8,6.4,36,,
561-1,Steering gear,Deck gear > Steering,,1830,weighed,0.6,0,3.2,,,
562-1,Rudders,Deck gear > Steering,,1500,calculated,-0.2,0,1.1,,,
581-1,Anchors and chain,Deck gear > Mooring,,5420,weighed,39.4,0,3.9,,,
581-2,Windlass,Deck gear > Mooring,,1650,calculated,38,0,7.2,,,
591-1,Stern A-frame,Deck gear > Science,,7500,guessed,0,0,7.6,,,
591-2,Trawl winch,Deck gear > Science,,5500,guessed,11,0,5.1,,,
591-4,Stores davit,Deck gear > Science,,950,guessed,13,3.4,6.2,,,
583-1,Rescue boat,Deck gear > Lifesaving,,2050,calculated,21,-3.5,7.9,,,
631-1,Paint,Outfit > Coatings,,3900,guessed,-1,0,3.7,42,,
635-1,Insulation,Outfit > Coatings,,4700,guessed,18,0,5.2,38,,
641-1,Cabin furniture,Outfit > Joinery,,5100,calculated,28,0,2.4,34,,
651-1,Galley equipment,Outfit > Joinery,,1720,calculated,26,2.6,4.9,,,
665-1,Laboratory benches,Outfit > Joinery,,1900,guessed,19,-1,4.9,23.5,,
