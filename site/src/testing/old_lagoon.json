{"place":"Ysavel","given_name":"","run":{"ancestor":{"plumage":"violet","bill":"fine","legs":"stubby","neck":"short","tail":"square","crest":"curl","throat":"plain","wing":"plain","breast":"plain","face":"plain","leg_color":"yellow"},"habitat":{"water":4,"grass":1,"seeds":2,"fruit":0,"nectar":0,"insects":2,"worms":3,"fish":4},"seed":7},"flock":{"birds":[
{"number":1,"name":{"epithet":"Bar-winged","noun":"Stabbern","genus":"Hastaria","species":"bifasciata"},"niche":"spearer","look":{"plumage":"blue","bill":"dagger","legs":"stilts","neck":"long","tail":"pointed","crest":"curl","throat":"plain","wing":"barred","breast":"plain","face":"cheek","leg_color":"yellow"},"guild_forebear":{"plumage":"russet","bill":"fine","legs":"stilts","neck":"short","tail":"square","crest":"curl","throat":"plain","wing":"plain","breast":"plain","face":"mask","leg_color":"yellow"},"genus_forebear":{"plumage":"blue","bill":"dagger","legs":"stilts","neck":"long","tail":"pointed","crest":"curl","throat":"plain","wing":"plain","breast":"plain","face":"mask","leg_color":"yellow"},"is_locked":false},
{"number":2,"name":{"epithet":"Ruby-throated","noun":"Stabbern","genus":"Hastaria","species":"rubrigula"},"niche":"spearer","look":{"plumage":"blue","bill":"dagger","legs":"stilts","neck":"long","tail":"pointed","crest":"curl","throat":"scarlet","wing":"barred","breast":"plain","face":"mask","leg_color":"yellow"},"guild_forebear":{"plumage":"russet","bill":"fine","legs":"stilts","neck":"short","tail":"square","crest":"curl","throat":"plain","wing":"plain","breast":"plain","face":"mask","leg_color":"yellow"},"genus_forebear":{"plumage":"blue","bill":"dagger","legs":"stilts","neck":"long","tail":"pointed","crest":"curl","throat":"plain","wing":"plain","breast":"plain","face":"mask","leg_color":"yellow"},"is_locked":false},
{"number":3,"name":{"epithet":"Sandy","noun":"Slopwit","genus":"Cribrella","species":"arenaria"},"niche":"sifter","look":{"plumage":"sandy","bill":"spoon","legs":"stilts","neck":"long","tail":"square","crest":"curl","throat":"golden","wing":"barred","breast":"plain","face":"mask","leg_color":"yellow"},"guild_forebear":{"plumage":"russet","bill":"fine","legs":"stilts","neck":"short","tail":"square","crest":"curl","throat":"plain","wing":"plain","breast":"plain","face":"mask","leg_color":"yellow"},"genus_forebear":{"plumage":"blue","bill":"spoon","legs":"stilts","neck":"long","tail":"square","crest":"curl","throat":"golden","wing":"plain","breast":"plain","face":"mask","leg_color":"yellow"},"is_locked":false},
{"number":4,"name":{"epithet":"Tufted","noun":"Oozel","genus":"Limosuta","species":"cristata"},"niche":"prober","look":{"plumage":"blue","bill":"probe","legs":"stilts","neck":"long","tail":"square","crest":"spike","throat":"plain","wing":"spotted","breast":"plain","face":"mask","leg_color":"yellow"},"guild_forebear":{"plumage":"russet","bill":"fine","legs":"stilts","neck":"short","tail":"square","crest":"curl","throat":"plain","wing":"plain","breast":"plain","face":"mask","leg_color":"yellow"},"genus_forebear":{"plumage":"blue","bill":"probe","legs":"stilts","neck":"long","tail":"square","crest":"curl","throat":"plain","wing":"flash","breast":"plain","face":"mask","leg_color":"yellow"},"is_locked":false},
{"number":5,"name":{"epithet":"Violet","noun":"Dunkard","genus":"Mergella","species":"violacea"},"niche":"diver","look":{"plumage":"violet","bill":"dagger","legs":"stubby","neck":"long","tail":"square","crest":"curl","throat":"scarlet","wing":"plain","breast":"plain","face":"cheek","leg_color":"yellow"},"guild_forebear":{"plumage":"pink","bill":"fine","legs":"stubby","neck":"short","tail":"square","crest":"curl","throat":"plain","wing":"plain","breast":"plain","face":"mask","leg_color":"yellow"},"genus_forebear":{"plumage":"blue","bill":"dagger","legs":"stubby","neck":"long","tail":"square","crest":"curl","throat":"scarlet","wing":"plain","breast":"plain","face":"mask","leg_color":"yellow"},"is_locked":false},
{"number":6,"name":{"epithet":"Fork-tailed","noun":"Dunkard","genus":"Mergella","species":"furcata"},"niche":"diver","look":{"plumage":"blue","bill":"dagger","legs":"stubby","neck":"long","tail":"forked","crest":"curl","throat":"scarlet","wing":"plain","breast":"streaked","face":"mask","leg_color":"yellow"},"guild_forebear":{"plumage":"pink","bill":"fine","legs":"stubby","neck":"short","tail":"square","crest":"curl","throat":"plain","wing":"plain","breast":"plain","face":"mask","leg_color":"yellow"},"genus_forebear":{"plumage":"blue","bill":"dagger","legs":"stubby","neck":"long","tail":"square","crest":"curl","throat":"scarlet","wing":"plain","breast":"plain","face":"mask","leg_color":"yellow"},"is_locked":false},
{"number":7,"name":{"epithet":"Speckled","noun":"Dunkard","genus":"Mergella","species":"guttata"},"niche":"diver","look":{"plumage":"blue","bill":"dagger","legs":"stubby","neck":"long","tail":"square","crest":"curl","throat":"scarlet","wing":"plain","breast":"speckled","face":"spectacles","leg_color":"yellow"},"guild_forebear":{"plumage":"pink","bill":"fine","legs":"stubby","neck":"short","tail":"square","crest":"curl","throat":"plain","wing":"plain","breast":"plain","face":"mask","leg_color":"yellow"},"genus_forebear":{"plumage":"blue","bill":"dagger","legs":"stubby","neck":"long","tail":"square","crest":"curl","throat":"scarlet","wing":"plain","breast":"plain","face":"mask","leg_color":"yellow"},"is_locked":false},
{"number":8,"name":{"epithet":"Dagger-billed","noun":"Dunkard","genus":"Mergella","species":"ensifera"},"niche":"diver","look":{"plumage":"violet","bill":"dagger","legs":"stubby","neck":"long","tail":"forked","crest":"curl","throat":"scarlet","wing":"plain","breast":"plain","face":"mask","leg_color":"yellow"},"guild_forebear":{"plumage":"pink","bill":"fine","legs":"stubby","neck":"short","tail":"square","crest":"curl","throat":"plain","wing":"plain","breast":"plain","face":"mask","leg_color":"yellow"},"genus_forebear":{"plumage":"blue","bill":"dagger","legs":"stubby","neck":"long","tail":"square","crest":"curl","throat":"scarlet","wing":"plain","breast":"plain","face":"mask","leg_color":"yellow"},"is_locked":false},
{"number":9,"name":{"epithet":"Flag-tailed","noun":"Dunkard","genus":"Mergella","species":"vexillaria"},"niche":"diver","look":{"plumage":"blue","bill":"dagger","legs":"stubby","neck":"long","tail":"cocked","crest":"curl","throat":"scarlet","wing":"flash","breast":"plain","face":"mask","leg_color":"yellow"},"guild_forebear":{"plumage":"pink","bill":"fine","legs":"stubby","neck":"short","tail":"square","crest":"curl","throat":"plain","wing":"plain","breast":"plain","face":"mask","leg_color":"yellow"},"genus_forebear":{"plumage":"blue","bill":"dagger","legs":"stubby","neck":"long","tail":"square","crest":"curl","throat":"scarlet","wing":"plain","breast":"plain","face":"mask","leg_color":"yellow"},"is_locked":false},
{"number":10,"name":{"epithet":"Gold-throated","noun":"Dunkard","genus":"Mergella","species":"aurigula"},"niche":"diver","look":{"plumage":"blue","bill":"dagger","legs":"stubby","neck":"long","tail":"square","crest":"curl","throat":"golden","wing":"plain","breast":"plain","face":"plain","leg_color":"yellow"},"guild_forebear":{"plumage":"pink","bill":"fine","legs":"stubby","neck":"short","tail":"square","crest":"curl","throat":"plain","wing":"plain","breast":"plain","face":"mask","leg_color":"yellow"},"genus_forebear":{"plumage":"blue","bill":"dagger","legs":"stubby","neck":"long","tail":"square","crest":"curl","throat":"scarlet","wing":"plain","breast":"plain","face":"mask","leg_color":"yellow"},"is_locked":false},
{"number":11,"name":{"epithet":"Belted","noun":"Slubber","genus":"Natatula","species":"cincta"},"niche":"dabbler","look":{"plumage":"blue","bill":"flat","legs":"stubby","neck":"short","tail":"square","crest":"curl","throat":"black","wing":"plain","breast":"banded","face":"cheek","leg_color":"yellow"},"guild_forebear":{"plumage":"pink","bill":"fine","legs":"stubby","neck":"short","tail":"square","crest":"curl","throat":"plain","wing":"plain","breast":"plain","face":"mask","leg_color":"yellow"},"genus_forebear":{"plumage":"blue","bill":"flat","legs":"stubby","neck":"short","tail":"square","crest":"curl","throat":"black","wing":"plain","breast":"plain","face":"mask","leg_color":"yellow"},"is_locked":false},
{"number":12,"name":{"epithet":"Starry","noun":"Swoopit","genus":"Ventivaga","species":"stellata"},"niche":"hawker","look":{"plumage":"blue","bill":"fine","legs":"stubby","neck":"short","tail":"forked","crest":"curl","throat":"scarlet","wing":"spotted","breast":"banded","face":"mask","leg_color":"yellow"},"guild_forebear":{"plumage":"blue","bill":"fine","legs":"stubby","neck":"short","tail":"square","crest":"curl","throat":"scarlet","wing":"plain","breast":"plain","face":"plain","leg_color":"yellow"},"genus_forebear":{"plumage":"blue","bill":"fine","legs":"stubby","neck":"short","tail":"forked","crest":"curl","throat":"scarlet","wing":"plain","breast":"banded","face":"plain","leg_color":"yellow"},"is_locked":false}]}}
