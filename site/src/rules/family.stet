// Arranges the birds into a tree, by the forebears that they descend from.
import ./bird { Bird }
import ./look { Feature, Look }
import ./niche { Guild, Niche }

// `gains` are the features that this one has and its parent didn't. Only a living bird has a
// number.
pub data Branch {
  key title: Text,
  look: Look,
  gains: List<Feature>,
  children: List<Branch>,
  number: Int? = none,
}

fn Branch.new(title: Str, look: Look, parent: Look, take children: List<Branch>) -> Branch {
  Branch { title, look, gains: look.differences(parent), children }
}

pub fn family_tree(ancestor: Look, birds: [Bird]) -> Branch {
  guilds = Guild.all.filter_map(guild => guild_branch(guild, ancestor, birds))
  Branch("The ancestor", ancestor, Look {}, guilds)
}

fn guild_branch(guild: Guild, ancestor: Look, birds: [Bird]) -> Branch? {
  member = try birds.first_where(bird => bird.niche.guild == guild)
  niches = Niche.all.filter(niche => niche.guild == guild)
  genera = niches.filter_map(niche => genus_branch(birds.filter(bird => bird.niche == niche)))
  Branch(guild.title, member.guild_forebear, ancestor, genera)
}

fn genus_branch(members: [Bird]) -> Branch? {
  member = try members.first()
  species = members.map(bird => Branch {
    ..Branch(bird.shown_name(), bird.look, bird.genus_forebear, []),
    number: bird.number,
  })

  Branch(member.name.genus, member.genus_forebear, member.guild_forebear, species)
}
