// Compares two versions of a directed graph, and describes the change in larger moves.

pub module

import ./src/network

pub type Graph = network.Graph
pub type GraphError = network.GraphError
pub type Id = network.Id
pub type Node = network.Node
pub type Edge = network.Edge
