{"places":[{"place":"Ysavel","given_name":"","run":{"ancestor":{"plumage":"violet","bill":"fine","legs":"stubby","neck":"short","tail":"square","crest":"curl","throat":"plain","wing":"plain","breast":"plain","face":"plain","leg_color":"yellow"},"habitat":{"water":3,"grass":2,"seeds":3,"fruit":2,"nectar":2,"insects":2,"worms":2,"fish":2},"seed":7},"flock":{"birds":[
{"number":1,"name":{"epithet":"White-cheeked","noun":"Stabbern","genus":"Hastaria","species":"leucotis"},"niche":"spearer","look":{"plumage":"blue","bill":"dagger","legs":"stilts","neck":"long","tail":"pointed","crest":"curl","throat":"plain","wing":"barred","breast":"plain","face":"cheek","leg_color":"yellow"},"guild_forebear":{"plumage":"russet","bill":"fine","legs":"stilts","neck":"short","tail":"square","crest":"curl","throat":"plain","wing":"plain","breast":"plain","face":"mask","leg_color":"yellow"},"genus_forebear":{"plumage":"blue","bill":"dagger","legs":"stilts","neck":"long","tail":"pointed","crest":"curl","throat":"plain","wing":"plain","breast":"plain","face":"mask","leg_color":"yellow"},"is_locked":true},
{"number":2,"name":{"epithet":"Ruby-throated","noun":"Stabbern","genus":"Hastaria","species":"rubrigula"},"niche":"spearer","look":{"plumage":"blue","bill":"dagger","legs":"stilts","neck":"long","tail":"pointed","crest":"curl","throat":"scarlet","wing":"barred","breast":"plain","face":"mask","leg_color":"yellow"},"guild_forebear":{"plumage":"russet","bill":"fine","legs":"stilts","neck":"short","tail":"square","crest":"curl","throat":"plain","wing":"plain","breast":"plain","face":"mask","leg_color":"yellow"},"genus_forebear":{"plumage":"blue","bill":"dagger","legs":"stilts","neck":"long","tail":"pointed","crest":"curl","throat":"plain","wing":"plain","breast":"plain","face":"mask","leg_color":"yellow"},"is_locked":false},
{"number":3,"name":{"epithet":"Russet","noun":"Slopwit","genus":"Cribrella","species":"rufa"},"niche":"sifter","look":{"plumage":"russet","bill":"spoon","legs":"stilts","neck":"long","tail":"square","crest":"curl","throat":"golden","wing":"barred","breast":"plain","face":"mask","leg_color":"yellow"},"guild_forebear":{"plumage":"russet","bill":"fine","legs":"stilts","neck":"short","tail":"square","crest":"curl","throat":"plain","wing":"plain","breast":"plain","face":"mask","leg_color":"yellow"},"genus_forebear":{"plumage":"violet","bill":"spoon","legs":"stilts","neck":"long","tail":"square","crest":"curl","throat":"golden","wing":"plain","breast":"plain","face":"mask","leg_color":"yellow"},"is_locked":false},
{"number":4,"name":{"epithet":"Ribbon-tailed","noun":"Whiskit","genus":"Verrula","species":"taeniura"},"niche":"sweeper","look":{"plumage":"russet","bill":"upturned","legs":"stilts","neck":"long","tail":"streamers","crest":"curl","throat":"plain","wing":"spotted","breast":"plain","face":"spectacles","leg_color":"yellow"},"guild_forebear":{"plumage":"russet","bill":"fine","legs":"stilts","neck":"short","tail":"square","crest":"curl","throat":"plain","wing":"plain","breast":"plain","face":"mask","leg_color":"yellow"},"genus_forebear":{"plumage":"russet","bill":"upturned","legs":"stilts","neck":"long","tail":"square","crest":"curl","throat":"plain","wing":"spotted","breast":"plain","face":"mask","leg_color":"yellow"},"is_locked":false},
{"number":5,"name":{"epithet":"Tufted","noun":"Oozel","genus":"Limosuta","species":"cristata"},"niche":"prober","look":{"plumage":"violet","bill":"probe","legs":"stilts","neck":"long","tail":"square","crest":"spike","throat":"plain","wing":"spotted","breast":"plain","face":"mask","leg_color":"yellow"},"guild_forebear":{"plumage":"russet","bill":"fine","legs":"stilts","neck":"short","tail":"square","crest":"curl","throat":"plain","wing":"plain","breast":"plain","face":"mask","leg_color":"yellow"},"genus_forebear":{"plumage":"violet","bill":"probe","legs":"stilts","neck":"long","tail":"square","crest":"curl","throat":"plain","wing":"flash","breast":"plain","face":"mask","leg_color":"yellow"},"is_locked":false},
{"number":6,"name":{"epithet":"Belted","noun":"Slubber","genus":"Natatula","species":"cincta"},"niche":"dabbler","look":{"plumage":"green","bill":"flat","legs":"stubby","neck":"short","tail":"square","crest":"curl","throat":"black","wing":"plain","breast":"banded","face":"cheek","leg_color":"yellow"},"guild_forebear":{"plumage":"pink","bill":"fine","legs":"stubby","neck":"short","tail":"square","crest":"curl","throat":"plain","wing":"plain","breast":"plain","face":"mask","leg_color":"yellow"},"genus_forebear":{"plumage":"green","bill":"flat","legs":"stubby","neck":"short","tail":"square","crest":"curl","throat":"black","wing":"plain","breast":"plain","face":"mask","leg_color":"yellow"},"is_locked":false},
{"number":7,"name":{"epithet":"Rosy","noun":"Figgin","genus":"Baccivora","species":"rosea"},"niche":"gulper","look":{"plumage":"pink","bill":"huge","legs":"stubby","neck":"short","tail":"streamers","crest":"curl","throat":"scarlet","wing":"flash","breast":"streaked","face":"plain","leg_color":"yellow"},"guild_forebear":{"plumage":"pink","bill":"fine","legs":"stubby","neck":"short","tail":"square","crest":"curl","throat":"scarlet","wing":"plain","breast":"plain","face":"plain","leg_color":"yellow"},"genus_forebear":{"plumage":"pink","bill":"huge","legs":"stubby","neck":"short","tail":"square","crest":"curl","throat":"scarlet","wing":"flash","breast":"plain","face":"plain","leg_color":"yellow"},"is_locked":true},
{"number":8,"name":{"epithet":"Square-tailed","noun":"Figgin","genus":"Baccivora","species":"truncata"},"niche":"gulper","look":{"plumage":"russet","bill":"huge","legs":"stubby","neck":"short","tail":"square","crest":"curl","throat":"scarlet","wing":"flash","breast":"streaked","face":"plain","leg_color":"yellow"},"guild_forebear":{"plumage":"pink","bill":"fine","legs":"stubby","neck":"short","tail":"square","crest":"curl","throat":"scarlet","wing":"plain","breast":"plain","face":"plain","leg_color":"yellow"},"genus_forebear":{"plumage":"pink","bill":"huge","legs":"stubby","neck":"short","tail":"square","crest":"curl","throat":"scarlet","wing":"flash","breast":"plain","face":"plain","leg_color":"yellow"},"is_locked":false},
{"number":9,"name":{"epithet":"Violet","noun":"Zester","genus":"Pomiseca","species":"violacea"},"niche":"peeler","look":{"plumage":"violet","bill":"hooked","legs":"stubby","neck":"short","tail":"square","crest":"curl","throat":"scarlet","wing":"flash","breast":"streaked","face":"plain","leg_color":"yellow"},"guild_forebear":{"plumage":"pink","bill":"fine","legs":"stubby","neck":"short","tail":"square","crest":"curl","throat":"scarlet","wing":"plain","breast":"plain","face":"plain","leg_color":"yellow"},"genus_forebear":{"plumage":"green","bill":"hooked","legs":"stubby","neck":"short","tail":"square","crest":"curl","throat":"scarlet","wing":"plain","breast":"streaked","face":"plain","leg_color":"yellow"},"is_locked":false},
{"number":10,"name":{"epithet":"Sickle-billed","noun":"Tippler","genus":"Mellisorba","species":"falcata"},"niche":"sipper","look":{"plumage":"sandy","bill":"sickle","legs":"stubby","neck":"short","tail":"cocked","crest":"curl","throat":"scarlet","wing":"plain","breast":"plain","face":"plain","leg_color":"yellow"},"guild_forebear":{"plumage":"pink","bill":"fine","legs":"stubby","neck":"short","tail":"square","crest":"curl","throat":"scarlet","wing":"plain","breast":"plain","face":"plain","leg_color":"yellow"},"genus_forebear":{"plumage":"blue","bill":"sickle","legs":"stubby","neck":"short","tail":"forked","crest":"curl","throat":"scarlet","wing":"plain","breast":"plain","face":"plain","leg_color":"yellow"},"is_locked":false},
{"number":11,"name":{"epithet":"Bar-winged","noun":"Tippler","genus":"Mellisorba","species":"bifasciata"},"niche":"sipper","look":{"plumage":"blue","bill":"sickle","legs":"stubby","neck":"short","tail":"forked","crest":"curl","throat":"scarlet","wing":"barred","breast":"banded","face":"plain","leg_color":"yellow"},"guild_forebear":{"plumage":"pink","bill":"fine","legs":"stubby","neck":"short","tail":"square","crest":"curl","throat":"scarlet","wing":"plain","breast":"plain","face":"plain","leg_color":"yellow"},"genus_forebear":{"plumage":"blue","bill":"sickle","legs":"stubby","neck":"short","tail":"forked","crest":"curl","throat":"scarlet","wing":"plain","breast":"plain","face":"plain","leg_color":"yellow"},"is_locked":false},
{"number":12,"name":{"epithet":"Gold-throated","noun":"Stemwren","genus":"Culmicola","species":"aurigula"},"niche":"gleaner","look":{"plumage":"sandy","bill":"fine","legs":"stubby","neck":"short","tail":"cocked","crest":"curl","throat":"golden","wing":"flash","breast":"plain","face":"mask","leg_color":"yellow"},"guild_forebear":{"plumage":"pink","bill":"fine","legs":"stubby","neck":"short","tail":"square","crest":"curl","throat":"scarlet","wing":"plain","breast":"plain","face":"plain","leg_color":"yellow"},"genus_forebear":{"plumage":"sandy","bill":"fine","legs":"stubby","neck":"short","tail":"cocked","crest":"curl","throat":"black","wing":"flash","breast":"plain","face":"plain","leg_color":"yellow"},"is_locked":false}]}},
{"place":"Marane","given_name":"","run":{"ancestor":{"plumage":"violet","bill":"fine","legs":"stubby","neck":"short","tail":"square","crest":"curl","throat":"plain","wing":"plain","breast":"plain","face":"plain","leg_color":"yellow"},"habitat":{"water":0,"grass":1,"seeds":2,"fruit":4,"nectar":3,"insects":2,"worms":1,"fish":0},"seed":3828429747},"flock":{"birds":[
{"number":1,"name":{"epithet":"Pin-tailed","noun":"Snatcher","genus":"Raptella","species":"acuta"},"niche":"stalker","look":{"plumage":"violet","bill":"hooked","legs":"middling","neck":"short","tail":"pointed","crest":"curl","throat":"plain","wing":"flash","breast":"plain","face":"mask","leg_color":"red"},"guild_forebear":{"plumage":"russet","bill":"fine","legs":"middling","neck":"short","tail":"forked","crest":"curl","throat":"plain","wing":"plain","breast":"plain","face":"plain","leg_color":"yellow"},"genus_forebear":{"plumage":"violet","bill":"hooked","legs":"middling","neck":"short","tail":"forked","crest":"curl","throat":"plain","wing":"plain","breast":"plain","face":"mask","leg_color":"red"},"is_locked":false},
{"number":2,"name":{"epithet":"Flag-tailed","noun":"Husker","genus":"Granifraga","species":"vexillaria"},"niche":"forager","look":{"plumage":"green","bill":"cone","legs":"middling","neck":"short","tail":"cocked","crest":"curl","throat":"golden","wing":"plain","breast":"plain","face":"plain","leg_color":"yellow"},"guild_forebear":{"plumage":"russet","bill":"fine","legs":"middling","neck":"short","tail":"forked","crest":"curl","throat":"plain","wing":"plain","breast":"plain","face":"plain","leg_color":"yellow"},"genus_forebear":{"plumage":"russet","bill":"cone","legs":"middling","neck":"short","tail":"forked","crest":"curl","throat":"golden","wing":"plain","breast":"plain","face":"plain","leg_color":"yellow"},"is_locked":true},
{"number":3,"name":{"epithet":"Azure","noun":"Figgin","genus":"Baccivora","species":"caerulea"},"niche":"gulper","look":{"plumage":"blue","bill":"huge","legs":"stubby","neck":"short","tail":"square","crest":"curl","throat":"scarlet","wing":"flash","breast":"speckled","face":"plain","leg_color":"yellow"},"guild_forebear":{"plumage":"pink","bill":"fine","legs":"stubby","neck":"short","tail":"square","crest":"curl","throat":"scarlet","wing":"plain","breast":"plain","face":"plain","leg_color":"yellow"},"genus_forebear":{"plumage":"pink","bill":"huge","legs":"stubby","neck":"short","tail":"square","crest":"curl","throat":"scarlet","wing":"flash","breast":"plain","face":"plain","leg_color":"yellow"},"is_locked":false},
{"number":4,"name":{"epithet":"Sandy","noun":"Figgin","genus":"Baccivora","species":"arenaria"},"niche":"gulper","look":{"plumage":"sandy","bill":"huge","legs":"stubby","neck":"short","tail":"square","crest":"curl","throat":"scarlet","wing":"barred","breast":"plain","face":"plain","leg_color":"yellow"},"guild_forebear":{"plumage":"pink","bill":"fine","legs":"stubby","neck":"short","tail":"square","crest":"curl","throat":"scarlet","wing":"plain","breast":"plain","face":"plain","leg_color":"yellow"},"genus_forebear":{"plumage":"pink","bill":"huge","legs":"stubby","neck":"short","tail":"square","crest":"curl","throat":"scarlet","wing":"flash","breast":"plain","face":"plain","leg_color":"yellow"},"is_locked":false},
{"number":5,"name":{"epithet":"Masked","noun":"Figgin","genus":"Baccivora","species":"personata"},"niche":"gulper","look":{"plumage":"pink","bill":"huge","legs":"stubby","neck":"short","tail":"square","crest":"curl","throat":"plain","wing":"flash","breast":"plain","face":"mask","leg_color":"yellow"},"guild_forebear":{"plumage":"pink","bill":"fine","legs":"stubby","neck":"short","tail":"square","crest":"curl","throat":"scarlet","wing":"plain","breast":"plain","face":"plain","leg_color":"yellow"},"genus_forebear":{"plumage":"pink","bill":"huge","legs":"stubby","neck":"short","tail":"square","crest":"curl","throat":"scarlet","wing":"flash","breast":"plain","face":"plain","leg_color":"yellow"},"is_locked":false},
{"number":6,"name":{"epithet":"Starry","noun":"Figgin","genus":"Baccivora","species":"stellata"},"niche":"gulper","look":{"plumage":"pink","bill":"huge","legs":"stubby","neck":"short","tail":"square","crest":"curl","throat":"scarlet","wing":"spotted","breast":"streaked","face":"plain","leg_color":"yellow"},"guild_forebear":{"plumage":"pink","bill":"fine","legs":"stubby","neck":"short","tail":"square","crest":"curl","throat":"scarlet","wing":"plain","breast":"plain","face":"plain","leg_color":"yellow"},"genus_forebear":{"plumage":"pink","bill":"huge","legs":"stubby","neck":"short","tail":"square","crest":"curl","throat":"scarlet","wing":"flash","breast":"plain","face":"plain","leg_color":"yellow"},"is_locked":false},
{"number":7,"name":{"epithet":"Moss","noun":"Zester","genus":"Pomiseca","species":"viridis"},"niche":"peeler","look":{"plumage":"green","bill":"hooked","legs":"stubby","neck":"short","tail":"pointed","crest":"curl","throat":"plain","wing":"plain","breast":"streaked","face":"plain","leg_color":"yellow"},"guild_forebear":{"plumage":"pink","bill":"fine","legs":"stubby","neck":"short","tail":"square","crest":"curl","throat":"scarlet","wing":"plain","breast":"plain","face":"plain","leg_color":"yellow"},"genus_forebear":{"plumage":"green","bill":"hooked","legs":"stubby","neck":"short","tail":"square","crest":"curl","throat":"scarlet","wing":"plain","breast":"streaked","face":"plain","leg_color":"yellow"},"is_locked":false},
{"number":8,"name":{"epithet":"Black-bibbed","noun":"Zester","genus":"Pomiseca","species":"atrogularis"},"niche":"peeler","look":{"plumage":"violet","bill":"hooked","legs":"stubby","neck":"short","tail":"square","crest":"curl","throat":"black","wing":"plain","breast":"streaked","face":"plain","leg_color":"yellow"},"guild_forebear":{"plumage":"pink","bill":"fine","legs":"stubby","neck":"short","tail":"square","crest":"curl","throat":"scarlet","wing":"plain","breast":"plain","face":"plain","leg_color":"yellow"},"genus_forebear":{"plumage":"green","bill":"hooked","legs":"stubby","neck":"short","tail":"square","crest":"curl","throat":"scarlet","wing":"plain","breast":"streaked","face":"plain","leg_color":"yellow"},"is_locked":false},
{"number":9,"name":{"epithet":"White-cheeked","noun":"Stabbern","genus":"Hastaria","species":"leucotis"},"niche":"spearer","look":{"plumage":"blue","bill":"dagger","legs":"stilts","neck":"long","tail":"pointed","crest":"curl","throat":"plain","wing":"barred","breast":"plain","face":"cheek","leg_color":"yellow"},"guild_forebear":{"plumage":"russet","bill":"fine","legs":"stilts","neck":"short","tail":"square","crest":"curl","throat":"plain","wing":"plain","breast":"plain","face":"mask","leg_color":"yellow"},"genus_forebear":{"plumage":"blue","bill":"dagger","legs":"stilts","neck":"long","tail":"pointed","crest":"curl","throat":"plain","wing":"plain","breast":"plain","face":"mask","leg_color":"yellow"},"is_locked":true},
{"number":10,"name":{"epithet":"Clear-breasted","noun":"Tippler","genus":"Mellisorba","species":"immaculata"},"niche":"sipper","look":{"plumage":"blue","bill":"sickle","legs":"stubby","neck":"short","tail":"forked","crest":"curl","throat":"black","wing":"barred","breast":"plain","face":"plain","leg_color":"yellow"},"guild_forebear":{"plumage":"pink","bill":"fine","legs":"stubby","neck":"short","tail":"square","crest":"curl","throat":"scarlet","wing":"plain","breast":"plain","face":"plain","leg_color":"yellow"},"genus_forebear":{"plumage":"blue","bill":"sickle","legs":"stubby","neck":"short","tail":"forked","crest":"curl","throat":"scarlet","wing":"plain","breast":"plain","face":"plain","leg_color":"yellow"},"is_locked":false},
{"number":11,"name":{"epithet":"Common","noun":"Tippler","genus":"Mellisorba","species":"vulgaris"},"niche":"sipper","look":{"plumage":"blue","bill":"sickle","legs":"stubby","neck":"short","tail":"forked","crest":"curl","throat":"scarlet","wing":"plain","breast":"speckled","face":"mask","leg_color":"yellow"},"guild_forebear":{"plumage":"pink","bill":"fine","legs":"stubby","neck":"short","tail":"square","crest":"curl","throat":"scarlet","wing":"plain","breast":"plain","face":"plain","leg_color":"yellow"},"genus_forebear":{"plumage":"blue","bill":"sickle","legs":"stubby","neck":"short","tail":"forked","crest":"curl","throat":"scarlet","wing":"plain","breast":"plain","face":"plain","leg_color":"yellow"},"is_locked":false},
{"number":12,"name":{"epithet":"Spectacled","noun":"Skirl","genus":"Ventivaga","species":"conspicillata"},"niche":"hawker","look":{"plumage":"pink","bill":"fine","legs":"stubby","neck":"short","tail":"forked","crest":"curl","throat":"scarlet","wing":"plain","breast":"speckled","face":"spectacles","leg_color":"yellow"},"guild_forebear":{"plumage":"pink","bill":"fine","legs":"stubby","neck":"short","tail":"square","crest":"curl","throat":"scarlet","wing":"plain","breast":"plain","face":"plain","leg_color":"yellow"},"genus_forebear":{"plumage":"pink","bill":"fine","legs":"stubby","neck":"short","tail":"forked","crest":"curl","throat":"scarlet","wing":"plain","breast":"banded","face":"plain","leg_color":"yellow"},"is_locked":false}]}}]}
