// The numbers that nodes and campaigns go by, which begin at 0.

// A packet has one byte for a node's id.
pub const max_nodes = 256

pub type NodeId = Int where 0 <= it < max_nodes
pub type NodeCount = Int where 1 <= it <= max_nodes

pub const max_campaigns = 64

pub type Campaign = Int where 0 <= it < max_campaigns
pub type CampaignCount = Int where 1 <= it <= max_campaigns
